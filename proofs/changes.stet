// Facts about the lists and maps that changes are found in.

part of changes

proof fn keys_are_listed_once<T: Copy>(map: Map<Text, T>) {
  claim keys_of(map).all_distinct(key => key)
  claim every key: Text { keys_of(map).has(key) == map.has(key) }
  claim every key: Text {
    keys_of(map).count_of(key) == if map.has(key) { 1 } else { 0 }
  }
}
