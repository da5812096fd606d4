// When an outage or a fault began, or a group of them.
import ./spans { Minute }

// `is_seen` is false if the minute before couldn't have shown it, so that it may have begun sooner.
// Such a start reads "by" its minute.
pub data Start { minute: Minute, is_seen: Bool }

// Returns a group's start, which is only seen if all those of its first minute are.
pub fn Start.of_group(starts: [Start]) -> Start {
  claim starts.has(result)
  claim every one in starts { result.minute <= one.minute }
  claim result.is_seen == every one in starts { one.minute != result.minute or one.is_seen }

  starts.min_by(one => (one.minute, one.is_seen)) else panic("a group has a member")
}
