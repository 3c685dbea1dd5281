// How often players may join, rejoin and talk, so that nobody can flood a table.
import rate_limit { Bucket, BucketLimit }
import ./refusals

// The whole table is told of each arrival and departure, so one player could flood the others with
// them. A seat has its own allowance, which only its key can spend.
pub const join_limit = BucketLimit { n: 10, per: 1m, burst: 30 }
pub const rejoin_limit = BucketLimit { n: 10, per: 1m, burst: 5 }

// Talk without pause would bury the others' cards. This counts the bytes that a seat shows them,
// and is meant to be more than anyone types.
pub const talk_limit = BucketLimit { n: 1 << 10, per: 1m, burst: 32 << 10 }

// What's left of an allowance once one more arrival is counted against it.
pub fn after_arrival(bucket: Bucket, limit: BucketLimit, now: MonotonicTime) -> Bucket {
  claim succeeds == (bucket.remaining(limit, now) > 0)

  var left = bucket
  if left.try_take(limit, now) is :wait(delay) { fail refusals.too_many_arrivals(delay) }
  left
}

// What's left of a seat's allowance once a line of this size is counted against it.
pub fn after_talk(bucket: Bucket, size: Int, now: MonotonicTime) -> Bucket {
  claim succeeds == (size <= bucket.remaining(talk_limit, now))

  var left = bucket
  decision = left.try_take_many(talk_limit, now, size) catch _ {
    panic("a line is shorter than the whole allowance")
  }

  if decision is :wait(delay) { fail refusals.too_much_talk(delay) }
  left
}
