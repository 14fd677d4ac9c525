test "a value can be read, changed and removed by its handle" {
  var names = Arena<Text>.new()
  gull = names.insert("Gull")
  if edit names.get(gull) is some(name) { name.add("s") }
  expect names.get(gull) == "Gulls" and names.size() == 1
  expect names.remove(gull) == "Gulls"
  expect names.remove(gull) is none and names.size() == 0
}

test "a removed value's handle doesn't find a later value" {
  var names = Arena<Text>.new()
  gull = names.insert("Gull")
  _ = names.remove(gull)
  tern = names.insert("Tern")
  expect names.get(gull) is none and names.get(tern) == "Tern"
}

test "a handle finds nothing in another arena" {
  var birds = Arena<Text>.new(), fish = Arena<Text>.new()
  gull = birds.insert("Gull")
  _ = fish.insert("Cod")
  expect not fish.has(gull) and fish.get(gull) is none and fish.remove(gull) is none
}

test "handles are listed oldest first, even after a removal" {
  var numbers = Arena<Int>.new()
  handles = List.filled_by(4, n => numbers.insert(n))
  _ = numbers.remove(handles[0])
  expect numbers.handles() == handles[1..]
}

test "only one value at a time has a key" {
  var colors = Arena<Text>.new()
  red = colors.insert_shared("alarm", "red")
  expect colors.find("alarm") == red and colors.key_of(red) == "alarm"
  expect colors.insert_shared("alarm", "orange") fails :taken("alarm")
  expect colors.size() == 1

  blue = colors.insert_shared("calm", "blue")
  expect colors.set_key(blue, "alarm") fails :taken("alarm")
  expect colors.key_of(blue) == "calm"
  colors.set_key(red, "alarm")
}

test "a key is freed when it's replaced or cleared, or its value is removed" {
  var colors = Arena<Text>.new()
  red = colors.insert_shared("alarm", "red")
  colors.set_key(red, "stop")
  expect colors.find("alarm") is none and colors.find("stop") == red
  colors.clear_key(red)
  expect colors.find("stop") is none and colors.key_of(red) is none
  colors.set_key(red, "stop")
  _ = colors.remove(red)
  expect colors.find("stop") is none
  expect colors.set_key(red, "stop") fails :missing(_)
}

test "order and keys outlast the removal of most values, and a snapshot keeps them all" {
  var numbers = Arena<Int>.new()
  handles = List.filled_by(100, n => numbers.insert_shared("{n}", n))
  snapshot = copy numbers
  kept = [10, 50, 90]
  for n, handle in handles {
    if not kept.has(n) { _ = numbers.remove(handle) }
  }

  _ = numbers.insert(100)
  expect numbers.handles().map(handle => numbers.get(handle)) == [10, 50, 90, 100]
  expect kept.all(n => numbers.find("{n}") == handles[n]) and numbers.find("11") is none
  expect snapshot.handles() == handles
  expect snapshot.find("11") == handles[11] and snapshot.get(handles[11]) == 11
}
