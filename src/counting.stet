// Facts about the count of open ads, for proofs. None of this runs.
part of state

spec fn State.open_numbers(self, owner: Text?) -> [Int] {
  claim result.size == @open_count(owner) and result.all_distinct(it => it)
  claim every number: Int { result.has(number) == @is_open(number, owner) }

  @saved_ads().filter(((number, _)) => @is_open(number, owner)).map(it => it.0)
}

proof fn counts_the_open(db: State, owner: Text?, numbers: [Int]) {
  require numbers.all_distinct(it => it)
  require every number: Int { numbers.has(number) == db.is_open(number, owner) }
  claim numbers.size == db.open_count(owner)

  pigeonhole(numbers, it => it, db.open_numbers(owner))
  pigeonhole(db.open_numbers(owner), it => it, numbers)
}

// If no ad has been closed and the count is no higher, then none has been opened.
pub proof fn count_shows_openings(before: State, after: State, owner: Text?) {
  require every number: Int {
    if before.is_open(number, owner) { after.is_open(number, owner) }
  }

  claim if after.open_count(owner) <= before.open_count(owner) {
    every number: Int {
      if after.is_open(number, owner) { before.is_open(number, owner) }
    }
  }

  pigeonhole(before.open_numbers(owner), it => it, after.open_numbers(owner))
}
