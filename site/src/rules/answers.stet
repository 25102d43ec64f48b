// Makes up what each person says when they're asked where they went and what they drank.
import crc
import random
import ./calendar { Gathering, day_count }
import ./village { Village }

// What a question is about.
pub type Topic = gathering(Gathering) | water

pub table Answer | label: Str {
  yes            | "Yes"
  no             | "No"
  cant_remember  | "Can't remember"
}

// The gatherings by date, and then the water.
pub fn topics(village: Village) -> List<Topic> {
  claim result.size == village.gatherings.size + 1 and result.last() == Topic.water
  claim every gathering in village.gatherings { result.has(:gathering(gathering)) }

  var all = village.gatherings.sorted_by(it => it.day).map(it => Topic.gathering(it))
  all.push(:water)
  all
}

// Each question to each person has dice of its own, so the order of asking can't matter.
pub fn answer(village: Village, person: Str, topic: Topic) -> Answer {
  // Whoever caught it from the true source never says no to it.
  claim every report in village.reports {
    if report.person == person and report.is_from_source {
      match topic {
        :gathering(gathering) => if village.source() == gathering { result != :no }
        :water => if village.source() is none { result != :no }
      }
    }
  }

  question = if topic is :gathering(gathering) { gathering.day } else { day_count }
  var rng = random.stream(village.interview_seed, Int(crc.crc32(0, "{person} {question}")))
  if rng.below(10) == 0 { return :cant_remember }
  if caught_it_from(topic, person, village) or rng.below(3) == 0 { :yes } else { :no }
}

// A source that lasts is the shared water.
fn caught_it_from(topic: Topic, person: Str, village: Village) -> Bool {
  source = village.source().map(it => Topic.gathering(it)) else Topic.water
  topic == source and village.reports.any(it => it.person == person and it.is_from_source)
}
