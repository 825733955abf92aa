test "a bucket has the items with its key, in order" (first: List<u8>, second: List<u8>) {
  buckets = Buckets<u8>.of([first[..], second[..]], 5, item => item % 5)
  for key in 0..5 {
    expect buckets.at(key) == (first + second).filter(item => item % 5 == key)
  }
}
