// Runs the index beside a plain list that's scanned in full, on a few short ASCII names.

import random
import /lookalike { Index }
import /src/plain { plain_distance }
import /src/rules { Policy, Reason, Recommendation }

const popular_from = 2
const protected_days = 3

data Entry { name: Text, owner: Text, popularity: u64, retired_on: Int? = none }

type Model {
  max_distance: u8,
  entries: List<Entry> = [],
  exceptions: List<Text> = [],
  today: Int = 0,
}

fn bare(name: Str) -> Text { name.lower_ascii().replace("-", "").replace("_", "") }

fn shapes(name: Str) -> Text { bare(name).replace("m", "rn").replace("0", "o") }

fn pair(a: Str, b: Str) -> Text { [bare(a), bare(b)].sorted().join(" ") }

fn every_order(words: [Text]) -> List<Text> {
  if words.is_empty() { return [""] }
  var orders = List<Text>()
  for at, word in words {
    for rest in every_order(words[..at] + words[at + 1..]) { orders.push(word + rest) }
  }

  orders
}

fn rearrangements(name: Str) -> List<Text> {
  var found = every_order(name.replace("_", "-").split('-').map(word => bare(word)))
  letters = bare(name)
  for cut in 2..letters.size - 1 { found.push(letters[cut..] + letters[..cut]) }
  found
}

fn Model.position(self, name: Str) -> Int? {
  @entries.find_where(entry => bare(entry.name) == bare(name))
}

fn Model.is_protected(self, entry: Entry) -> Bool {
  if entry.retired_on is some(day) { @today < day + protected_days } else { true }
}

fn Model.reason(self, entry: Entry, name: Str, applicant: Str) -> Reason? {
  distance = plain_distance(bare(entry.name).char_list(), bare(name).char_list())
  is_disguise = shapes(entry.name) == shapes(name) or rearrangements(entry.name).has(bare(name))
  if not @is_protected(entry) or (distance > @max_distance and not is_disguise) { return none }
  if entry.owner == applicant { return :own_name }
  if distance == 0 { return :taken }
  if @exceptions.has(pair(entry.name, name)) { return :approved }
  if entry.popularity >= popular_from and (is_disguise or distance == 1) {
    :imitates_popular
  } else {
    :close
  }
}

fn date(day: Int) -> Moment { Moment.epoch() + day * 24h }

fn random_name(edit rng: random.Rng) -> Text {
  words = List.filled_by(1 + rng.below(3), _ => ["m", "rn", "go", "o"][rng.below(4)])
  name = words.join(["-", "_", ""][rng.below(3)])
  if rng.below(4) == 0 { name.upper_ascii() } else { name }
}

fn random_owner(edit rng: random.Rng) -> Text { ["ann", "bob"][rng.below(2)] }

type Step = register | retire | transfer | set_popularity | approve | withdraw | wait

fn take_step(edit index: Index, edit model: Model, edit rng: random.Rng) {
  (name, other_name) = (random_name(edit rng), random_name(edit rng))
  (owner, popularity) = (random_owner(edit rng), u64(rng.below(4)))
  position = model.position(name)
  match Step.all[rng.below(Step.all.size)] {
    :register => {
      if position is some(at) {
        if model.is_protected(model.entries[at]) and model.entries[at].owner != owner {
          expect index.register(name, owner, popularity, date(model.today)) fails :taken(_)
          return
        }

        _ = model.entries.remove(at)
      }

      index.register(name, owner, popularity, date(model.today))
      model.entries.push(Entry { name, owner, popularity })
    }
    :retire => {
      day = model.today + rng.below(5) - 2
      if position is some(at) and model.entries[at].retired_on is none {
        index.retire(name, date(day))
        model.entries[at].retired_on = day
      } else {
        expect index.retire(name, date(day)) fails _
      }
    }
    :transfer => {
      model.entries[position else return].owner = owner
      index.transfer(name, owner)
    }
    :set_popularity => {
      model.entries[position else return].popularity = popularity
      index.set_popularity(name, popularity)
    }
    :approve => {
      if bare(name) == bare(other_name) { return }
      index.approve_exception(name, other_name)
      model.exceptions.push(pair(name, other_name))
    }
    :withdraw => {
      expect index.withdraw_exception(name, other_name)
        == model.exceptions.has(pair(name, other_name))
      model.exceptions.retain(kept => kept != pair(name, other_name))
    }
    :wait => model.today += 1
  }
}

// Returns the reasons that came up.
fn compare_checks(index: Index, model: Model, name: Str, applicant: Str) -> List<Reason> {
  expected =
    model.entries.filter_map(entry => (entry.name, try model.reason(entry, name, applicant)))
  report = index.check(name, applicant, date(model.today))
  expect report.matches.size == expected.size
  expect Map.of(report.matches, found => (found.listing.name, found.reason))
    == Map.of_pairs(expected)

  reasons = expected.map(((_, reason)) => reason)
  advice: Recommendation = if reasons.has(:taken) or reasons.has(:imitates_popular) {
    :refuse
  } else if reasons.has(:close) {
    :review
  } else {
    :allow
  }

  expect report.recommendation == advice
  reasons
}

test "the index agrees with a full scan after every change" {
  max_distance = u8(each(0..=3))
  var seen = Set<Reason>(), rng = random.new(max_distance)
  for _ in 0..20 {
    var index =
      Index.new(Policy { max_distance, popular_from, protection_period: protected_days * 24h })
    var model = Model { max_distance }
    for _ in 0..200 {
      take_step(edit index, edit model, edit rng)
      seen.extend(compare_checks(index, model, random_name(edit rng), random_owner(edit rng)))
    }
  }

  expect seen.size == Reason.all.size
}

test "any two texts can be registered and checked" (
  registered: Text,
  newcomer: Text,
  max_distance: u8,
) {
  var index = Index.new(Policy { max_distance, popular_from, protection_period: 0s })
  index.register("x{registered}", "ann", 0, date(0))
  _ = index.check("{newcomer}x", "bob", date(0))
  _ = index.check("{registered}x", "bob", date(0))
  expect index.check("X-{registered}", "bob", date(0)).recommendation == :refuse
}
