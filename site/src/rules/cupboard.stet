// Taking a boil's sugar and jars out of her cupboard, and putting them back. What's left is written
// into her answers, as if she had typed it.
import ./entries { Entry, most_jars_of_a_size }
import ./jars { Jar, JarSize, filled }
import ./kitchen { Kitchen }
import ./recipe { Amount }

pub data Supplies { sugar: Amount = 0, jars: List<Jar> = [] }

// Her kitchen once `back` has gone in and `out` has come out, up to the form's limits. It's none if
// she hasn't got that much.
pub fn exchange(
  was: Kitchen,
  back: Supplies = Supplies {},
  out: Supplies = Supplies {},
) -> Kitchen? {
  claim (result is not none) == has_enough(was, back, out)
  claim if result is some(now) { is_exchanged(now, was, back, out) }

  var now = copy was
  sugar = try Amount.of((try Entry.sugar.read(was.sugar)) + back.sugar - out.sugar)
  if back.sugar != out.sugar { now.sugar = as_typed(:sugar, min(sugar, Entry.sugar.most)) }
  moved = back.jars + out.jars
  for at, jar in moved {
    invariant every size: JarSize {
      if filled(moved[..at], size) > 0 {
        was.jar_count(size) is some(had)
          and now.jar_count(size)
            == min(had + filled(back.jars, size) - filled(out.jars, size), 200)
      } else {
        now.jars.get(size) == was.jars.get(size)
      }
    }

    change = jars.count_of(back.jars, jar.size) - jars.count_of(out.jars, jar.size)
    count = try Amount.of((try was.jar_count(jar.size)) + change)
    now.jars[jar.size] = as_typed(:jar_count, min(count, most_jars_of_a_size))
  }

  now
}

pub spec fn has_enough(kitchen: Kitchen, back: Supplies, out: Supplies) -> Bool {
  sugar = Entry.sugar.read(kitchen.sugar) else return false
  out.sugar <= sugar + back.sugar and every jar in back.jars + out.jars {
    kitchen.jar_count(jar.size) is some(count)
      and filled(out.jars, jar.size) <= count + filled(back.jars, jar.size)
  }
}

pub spec fn is_exchanged(now: Kitchen, was: Kitchen, back: Supplies, out: Supplies) -> Bool {
  sugar = Entry.sugar.read(was.sugar) else return false
  identical(now.pan, was.pan)
    and Entry.sugar.read(now.sugar) == min(sugar + back.sugar - out.sugar, 100_000)
    and every size: JarSize {
      match was.jar_count(size) {
        some(count) =>
          now.jar_count(size) == min(count + filled(back.jars, size) - filled(out.jars, size), 200)
        none => now.jar_count(size) is none
      }
    }
}

// Reading text is beyond the proofs, so this checks that it reads back.
fn as_typed(entry: Entry, amount: Amount) -> Text {
  claim entry.read(result) == amount and not result.is_blank()

  text = entry.show(amount)
  if entry.read(text) != amount or text.is_blank() { panic("an amount reads back as it's shown") }
  text
}
