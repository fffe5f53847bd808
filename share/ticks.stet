// A refit as the form that corrects it has it. A form takes a plain list for one part, and would
// keep only one of two editors' lists of topics. So here each topic's tick is a part of its own.
import ./entries { Day, Summary, Work }
import ./topics { Topic }

pub data Tick { key topic: Topic, is_on: Bool }

// It has a box for each topic, in order. All may be off, or a form that two editors had emptied
// between them would complain of that before it said what had changed.
pub data Ticks { boxes: List<Tick> }

fn Ticks.of(topics: [Topic]) -> Ticks {
  Ticks { boxes: Topic.all.map(topic => Tick { topic, is_on: topics.has(topic) }) }
}

pub fn Ticks.ticked(self) -> List<Topic> {
  Topic.all.filter(topic => @boxes.any(box => box.topic == topic and box.is_on))
}

// It's sent as a list of topics, so a caller can't leave out a box or give one twice.
pub Ticks is StandIn {
  As = List<Topic>
  fn stand_in(self) -> List<Topic> { @ticked() }
  fn from_stand_in(take topics: List<Topic>) -> Ticks? { Ticks.of(topics) }
}

pub data Correction { finished: Day, topics: Ticks, summary: Summary }

pub fn Correction.from(work: Work) -> Correction {
  claim result.finished == work.finished and result.summary == work.summary
  claim every topic: Topic { result.topics.ticked().has(topic) == work.topics.has(topic) }

  Correction { finished: work.finished, topics: Ticks.of(work.topics), summary: work.summary }
}
