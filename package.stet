stet 55 sha384:26ddffcae810c9e652173bd82c143449b901fbec22662ef3d37be99e9c436ea6b13803723d2f2c6d0cbd96cded67af8a

// All that this program may access. If its code needs more, stet check says what to add.
limits src/main.stet
  // To tell that `new` is missing in `--save new/../x`, Stet has to look there, and that could be
  // anywhere. Under a narrower limit, such a path gets "Limits: denied" in place of its answer.
  // src/main.stet claims that only the three inputs are read.
  may read anything
  may edit $--save
