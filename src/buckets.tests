test "a bucket has the items with its key, in order" (first: List<u8>, second: List<u8>) {
  var buckets = Buckets<u8>.new()
  buckets.fill([second[..]], 7, item => item % 7)
  buckets.fill([first[..], second[..]], 5, item => item % 5)
  for key in 0..5 {
    expect buckets.at(key) == (first + second).filter(item => item % 5 == key)
  }
}
