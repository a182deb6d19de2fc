// Sugar and jars are *supplies*, and her *cupboard* is all the supplies that she has. A Kitchen has
// it as text, so what a boil leaves is written there as if she had typed it.
import ./entries { Entry, most_jars_of_a_size }
import ./jars { JarSize, empty }
import ./kitchen { Kitchen }
import ./recipe { Amount }

// `shelf` has the size of each jar. In a cupboard they're largest first, so two can be compared.
pub data Supplies { sugar: Amount, shelf: List<JarSize> }

pub const no_supplies = Supplies { sugar: 0, shelf: [] }

// Her kitchen once `back` has gone in and `out` has come out, up to the form's limits. It's none if
// she hasn't got that much.
pub fn exchange(
  was: Kitchen,
  back: Supplies = no_supplies,
  out: Supplies = no_supplies,
) -> Kitchen? {
  claim (result is not none) == has_enough(was, back, out)
  claim if result is some(now) { is_exchanged(now, was, back, out) }

  var now = copy was
  sugar = try Amount.of((try Entry.sugar.read(was.sugar)) + back.sugar - out.sugar)
  if back.sugar != out.sugar { now.sugar = as_typed(:sugar, min(sugar, Entry.sugar.most)) }
  moved = back.shelf + out.shelf
  for at, size in moved {
    invariant every other: JarSize {
      if empty(moved[..at], other) > 0 {
        was.jar_count(other) is some(had)
          and now.jar_count(other)
            == min(had + empty(back.shelf, other) - empty(out.shelf, other), 200)
      } else {
        now.jars.get(other) == was.jars.get(other)
      }
    }

    change = back.shelf.count(it => it == size) - out.shelf.count(it => it == size)
    count = try Amount.of((try was.jar_count(size)) + change)
    now.jars[size] = as_typed(:jar_count, min(count, most_jars_of_a_size))
  }

  now
}

pub spec fn has_enough(kitchen: Kitchen, back: Supplies, out: Supplies) -> Bool {
  sugar = Entry.sugar.read(kitchen.sugar) else return false
  out.sugar <= sugar + back.sugar and every size in back.shelf + out.shelf {
    kitchen.jar_count(size) is some(count)
      and empty(out.shelf, size) <= count + empty(back.shelf, size)
  }
}

pub spec fn is_exchanged(now: Kitchen, was: Kitchen, back: Supplies, out: Supplies) -> Bool {
  sugar = Entry.sugar.read(was.sugar) else return false
  identical(now.pan, was.pan)
    and Entry.sugar.read(now.sugar) == min(sugar + back.sugar - out.sugar, 100_000)
    and every size: JarSize {
      match was.jar_count(size) {
        some(count) =>
          now.jar_count(size) == min(count + empty(back.shelf, size) - empty(out.shelf, size), 200)
        none => now.jar_count(size) is none
      }
    }
}

// Reading text is beyond the proofs, so this checks that it reads back.
fn as_typed(entry: Entry, amount: Amount) -> Text {
  claim entry.read(result) == amount and not result.is_blank()

  text = entry.show(amount)
  if entry.read(text) != amount or text.is_blank() { panic("an amount reads back as it's shown") }
  text
}
