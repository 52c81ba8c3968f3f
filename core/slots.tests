import ./pairs { Input, Output, pack }

const unity = F16.from_bits(0x3c00)
const secret: Secret = [7; 16]

// Returns keys that all have the same home slot, as only someone who knew the secret could.
fn colliding_keys(home: Size, slot_count: SlotCount, wanted: Size) -> List<u32> {
  var keys = List<u32>(), key: u32 = 0
  while keys.size < wanted {
    if home_slot(secret, key, slot_count) == home { keys.push(key) }
    key += 1
  }

  keys
}

fn numbered_gain(number: Int) -> F16 { F16.from_f32(F32(number + 1)) }

test "keys with one home fill every slot, and only then is one refused" {
  count = 1 << each(0..=5)
  for home in 0..count {
    keys = colliding_keys(home, count, count + 1)
    var slots = Slots(count, secret)
    for number, key in keys {
      expect slots.put(key, numbered_gain(number)) == (number < count)
    }

    for number in 0..count { expect slots.get(keys[number]) == numbered_gain(number) }
    expect slots.get(keys[count]) == off and slots.taken == count
  }
}

test "a new key goes ahead of one whose home is later" {
  early = colliding_keys(3, 4, 2)
  late = colliding_keys(0, 4, 1)
  var slots = Slots(4, secret)
  for key in [early[0], late[0], early[1]] { expect slots.put(key, unity) }
  expect [slots.keys[3], slots.keys[0], slots.keys[1]] == [early[0], early[1], late[0]]
}

test "removing any one of a full table's colliding keys leaves the rest, and frees a slot" {
  count = 1 << each(0..=4)
  for home in 0..count {
    keys = colliding_keys(home, count, count + 1)
    for removed in 0..count {
      var slots = Slots(count, secret)
      for number in 0..count { expect slots.put(keys[number], numbered_gain(number)) }
      slots.remove(keys[removed])
      expect slots.put(keys[count], numbered_gain(count))
      for number, key in keys {
        expect slots.get(key) == if number == removed { off } else { numbered_gain(number) }
      }
    }
  }
}

test "a long turnover leaves nothing behind that would slow a search" {
  var slots = Slots(64, secret)
  for key in 0..2000 {
    if key >= 64 { slots.remove(u32(key - 64)) }
    expect slots.put(u32(key), unity)
  }

  var fresh = Slots(64, secret)
  for key in 2000 - 64..2000 { expect fresh.put(u32(key), unity) }
  for slot in 0..64 { expect slots.displacement(slot) == fresh.displacement(slot) }
}

type Patch = one_input | one_output | diagonal | square | strided

table patch_ports(patch: Patch, number: Int) -> (Int, Int) {
  :one_input  | _ => (5, number)
  :one_output | _ => (number, 5)
  :diagonal   | _ => (number, number)
  :square     | _ => (number % 64, number / 64)
  :strided    | _ => (number % 64 * 1024, number / 64 * 1024)
}

// The proved limit on a lookup's work is only as good as the entries are close to their homes.
test "a regular patch stays close to home, even in a full table" {
  patch = each(Patch.all)
  (count, limit) = each((8192, 16), (4096, 192))
  var slots = Slots(count, secret)
  for number in 0..4096 {
    (input, output) = patch_ports(patch, number)
    expect slots.put(pack(Input(input), Output(output)), unity)
  }

  for slot, gain in slots.gains { expect gain == off or slots.displacement(slot) < limit }
}

test "a lookup by windows agrees with a plain search at every load" {
  var slots = Slots(128, [u8(each(0..4)); 16])
  for added in 0..128 {
    expect slots.put(u32(added), numbered_gain(added))
    for key in 0..160 {
      expected = if key <= added { numbered_gain(key) } else { off }
      expect slots.get(u32(key)) == expected
      expect (slots.search(u32(key)) is :found(_)) == (key <= added)
    }
  }
}

test "a scan finds the wanted entries in every batch" {
  spacing = u32(each(1, 7, 100))
  var slots = Slots(512, secret)
  for key in 0..400 { expect slots.put(u32(key), unity) }
  found = slots.entries_where(key => key % spacing == 0).map(entry => entry.key)
  expect found.sorted() == List.filled_by(400, key => u32(key)).filter(key => key % spacing == 0)
}

test "a copy has the wanted entries and no removed ones, even in a list that only just holds them" {
  spacing = u32(each(1, 7))
  var slots = Slots(64, secret)
  for key in 0..64 { expect slots.put(u32(key), numbered_gain(key)) }
  for key in 0..each(0, 1, 40, 64) { slots.remove(u32(key)) }

  wanted = slots.count_entries_where(key => key % spacing == 0)
  expect wanted == slots.entries_where(key => key % spacing == 0).size

  size = each(wanted, slots.taken, slots.taken + 3)
  var into = List.filled(size, Entry { key: 0, gain: unity })
  copied = slots.copy_entries_where(edit into, key => key % spacing == 0)
  expect into[..copied] == slots.entries_where(key => key % spacing == 0)
}
