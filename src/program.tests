import ./lines { BadLine }

const sample = """
  var score
  cosmetic glow 3
  top:
    load #0x2a  ; a comment
    store glow+1,x
    jz end
    add timer_count
  end:
  """

test "assembles each kind of operand" {
  program = assemble(sample)
  expect program.rom[..5] == [
    Instruction { op: :load, operand: 42 },
    Instruction { op: :store, mode: :indexed, operand: 0x1002 },
    Instruction { op: :jump_zero, operand: 4 },
    Instruction { op: :add, mode: :absolute, operand: 0x0200 },
    Instruction { op: :halt },
  ]
  expect program.sources[0] == Source { line: 4, label: "top", text: "load #0x2a" }
}

test "names registers and variables" {
  program = assemble(sample)
  expect program.name_of(0x0000) == "cpu_a" and program.name_of(0x1000) == "score"
  expect program.name_of(0x1003) == "glow+2" and program.name_of(0x1004) is none
  expect program.symbols.filter(symbol => symbol.is_cosmetic).map(symbol => symbol.name)
    == ["samples", "screen", "glow"]
}

test "names the line of a mistake" {
  line = each(
    "fly",
    "load",
    "load #256",
    "store #1",
    "load nowhere",
    "load v+1",
    "jump nowhere",
    "halt 1",
    "var v",
    "var w 0",
    "var w 61440",
    "top:",
  )
  expect assemble("var v\ntop:\n{line}") fails BadLine { number: 3, .. }
}

expect assemble("halt\n".repeat(256)) fails BadLine { number: 256, .. }

fn bounds(text: Str) -> (Address, Address)? {
  assemble(sample).span_of(text).map(span => (span.first, span.last))
}

test bounds {
  "timer"        => (0x200, 0x2ff)
  "glow"         => (0x1001, 0x1003)
  "16"           => (16, 16)
  "0x10-0xffff"  => (16, 0xffff)
  "0x10-0x10000" => none
  "9-8"          => none
  "-1"           => none
  ""             => none
}
