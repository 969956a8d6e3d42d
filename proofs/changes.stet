// Facts about the lists and maps that changes are found in.

part of changes

proof fn keys_are_listed_once<T: Copy>(map: Map<Text, T>) {
  claim keys_of(map).all_distinct(key => key)
  claim every key: Text { keys_of(map).has(key) == map.has(key) }
  claim every key: Text {
    keys_of(map).count_of(key) == if map.has(key) { 1 } else { 0 }
  }

  prove every key: Text {
    keys_of(map).count_of(key) == if keys_of(map).has(key) { 1 } else { 0 }
  } by {
    counted_once(keys_of(map), key)
  }
}

proof fn counted_once(names: [Text], name: Text) {
  require names.all_distinct(each_one => each_one)
  claim names.count_of(name) == if names.has(name) { 1 } else { 0 }
}

proof fn only_facts(names: [Text], change: Change) {
  claim names.map(name => Change.fact(name)).count_of(change)
    == if change is :fact(name) { names.count_of(name) } else { 0 }
}
