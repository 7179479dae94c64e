import ./samples { recipes_of, small_kitchen }
import ./schedule

// The wait after a first step that makes yolks, and whites that no step uses.
fn with_spare_whites(rest: Str) -> Wait {
  dish = "[work: 4 min] [makes: yolks] [makes: whites] / {rest}"
  after(schedule.make(small_kitchen("Ana"), recipes_of([dish])).plan, 0)
}

test "a spare result doesn't hide the wait of one that goes in later" {
  expect with_spare_whites("[work: 60 min] / [uses: yolks] [work: 3 min]")
    == Wait { minutes: 60, user: 3 }
  expect with_spare_whites("[work: 20 min] [uses: yolks]") == Wait { minutes: 20, user: 2 }
}

test "a spare result waits for the next ordinary step, if the rest has gone in by then" {
  beside = each("[uses: yolks] [work: 20 min]", "[work: 20 min] [uses: yolks]")
  expect with_spare_whites("Meanwhile {beside} / [work: 3 min]") == Wait { minutes: 20, user: 3 }
}
