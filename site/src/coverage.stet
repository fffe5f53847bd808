// Shows at a glance where each topic's notes come from. A source looks the same on every screen.
import icons { Icon }
import ../../share/topics { Topic }
import ../../src/coverage { Coverage }

pub table icon_of(topic: Topic) -> icons.Drawing {
  :towing   => icons.cable
  :engine   => icons.gauge
  :deck     => icons.anchor
  :steering => icons.ship_wheel
  :ice      => icons.snowflake
  :bridge   => icons.radar
}

pub fn describe(covered: Coverage) -> Text {
  match covered.source {
    :own => covered.notes.with_noun("own note", "own notes")
    :borrowed => "{covered.notes} borrowed"
    :refitted => "None since refit"
    :nothing => "No notes"
  }
}

// The top of a briefing. Each tile leads to its topic.
pub view CoverageTiles(topics: [Coverage]) {
  <ul class="tiles">
    for covered in topics {
      <li>
        <a class="tile source-{covered.source.name}" href="#topic-{covered.topic.name}">
          <Icon name={icon_of(covered.topic)}/>
          <strong>{covered.topic.label}</strong>
          <span class="count">{describe(covered)}</span>
          if covered.cautions > 0 {
            <span class="badge danger">{covered.cautions.with_noun("caution", "cautions")}</span>
          }
        </a>
      </li>
    }
  </ul>
}
