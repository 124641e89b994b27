table Spot | address: Address {
  first    | 0
  middle   | 0x1234
  last     | 0xffff
}

type Step = write(Spot, Bool) | save | restore

test "agrees with whole copies, and lists each changed byte once" (steps: List<Step>) {
  var memory = Memory(), now = [u8(0); 3], saved = [u8(0); 3], changed = Set<Address>()
  for step in steps {
    match step {
      :write(spot, is_set) => {
        value: u8 = if is_set { 7 } else { 0 }
        memory.write(spot.address, value)
        if now[Int(spot)] != value { changed.add(spot.address) }
        now[Int(spot)] = value
      }
      :save => {
        memory.save()
        saved = now
        changed.clear()
      }
      :restore => {
        memory.restore()
        now = saved
        changed.clear()
      }
    }

    expect Spot.all.all(spot => memory.read(spot.address) == now[Int(spot)])
    expect memory.touched == changed.keys()
  }
}
