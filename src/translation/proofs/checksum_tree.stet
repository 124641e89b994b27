// Lemmas that show that a word's hash loses none of its bits.
part of checksum_tree

// What undoes multiplying by each key.
const inverses: [u64; word_count] = [
  0xf1de_83e1_9937_733d,
  0x96de_1b17_3f11_9089,
  0x3196_42b2_d24d_8ec3,
  0xcfee_444d_8b59_a89b,
  0x4f74_430c_22a5_4005,
  0x9cb4_b2f8_1293_37db,
]

spec fn leaves_of(bytes: State) -> [u64; word_count] {
  [
    hash(0, bytes.words[0]),
    hash(1, bytes.words[1]),
    hash(2, bytes.words[2]),
    hash(3, bytes.words[3]),
    hash(4, bytes.words[4]),
    hash(5, bytes.words[5]),
  ]
}

proof fn sums_differ(ours: [u64; word_count], theirs: [u64; word_count], word: Word) {
  require every other in 0..word_count { (ours[other] != theirs[other]) == (other == word) }
  claim ours[2] +% ours[3] +% ours[4] +% ours[5] +% ours[0] +% ours[1]
    != theirs[2] +% theirs[3] +% theirs[4] +% theirs[5] +% theirs[0] +% theirs[1]
}

proof fn hashes_differ(word: Word, ours: u64, theirs: u64) {
  claim (hash(word, ours) != hash(word, theirs)) == (ours != theirs)

  spec (mixed, other) = (ours *% keys[word], theirs *% keys[word])
  products_differ(word, ours, theirs)
  swaps_differ(mixed, other)
  products_differ(word, mixed.swap_bytes(), other.swap_bytes())
}

proof fn swaps_differ(ours: u64, theirs: u64) {
  claim if ours != theirs { ours.swap_bytes() != theirs.swap_bytes() }
}

proof fn products_differ(word: Word, ours: u64, theirs: u64) {
  claim if ours != theirs { ours *% keys[word] != theirs *% keys[word] }

  multiplies_back(ours, keys[word], inverses[word])
  multiplies_back(theirs, keys[word], inverses[word])
}

proof fn multiplies_back(bytes: u64, key: u64, inverse: u64) {
  require key *% inverse == 1
  claim bytes *% key *% inverse == bytes

  spec size = Int(u64.max_value()) + 1
  spec lost = bytes * key / size
  spec excess = key * inverse / size
  multiply_both_sides(bytes *% key, bytes * key - lost * size, inverse)

  // So the product is the bytes plus a multiple of 2^64, which wrapping drops.
  prove (bytes *% key) * inverse == bytes + (bytes * excess - lost * inverse) * size
}
