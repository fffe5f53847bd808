// Shows at a glance where each topic's notes come from. A source looks the same on every screen.
import icons { Icon }
import ../../share/topics { Topic }
import ../../src/coverage { Coverage, Source }

pub table icon_of(topic: Topic) -> icons.Drawing {
  :towing   => icons.cable
  :engine   => icons.gauge
  :deck     => icons.anchor
  :steering => icons.ship_wheel
  :ice      => icons.snowflake
  :bridge   => icons.radar
}

pub fn describe(covered: Coverage) -> Text {
  match covered.source {
    :own => covered.notes.with_noun("own note", "own notes")
    :borrowed => "{covered.notes} borrowed"
    :refitted | :nothing if covered.has_retired => "None in use"
    :refitted => "None since refit"
    :nothing => "No notes"
  }
}

// The top of a briefing. Each tile leads to its topic.
pub view CoverageTiles(topics: [Coverage]) {
  <ul class="tiles">
    for covered in topics {
      <li>
        <a class="tile source-{covered.source.name}" href="#topic-{covered.topic.name}">
          <Icon name={icon_of(covered.topic)}/>
          <strong>{covered.topic.label}</strong>
          <span class="count">{describe(covered)}</span>
          if covered.cautions > 0 {
            <span class="badge danger">{covered.cautions.with_noun("caution", "cautions")}</span>
          }
          if covered.hidden_cautions > 0 {
            <span class="on-sisters source-borrowed">
              "{covered.hidden_cautions.with_noun("caution", "cautions")} on her sisters"
            </span>
          }
        </a>
      </li>
    }
  </ul>
}

// The same for a row of a table. Captions show only on paper, which has no tips and maybe no color.
pub view CoverageMarks(topics: [Coverage], is_captioned: Bool = false) {
  <div class="marks" class.captioned={is_captioned}>
    for covered in topics {
      warning = if covered.cautions > 0 { ", with a caution" } else { "" }
      label: Text = "{covered.topic.label}: {describe(covered)}{warning}"
      <span
        class="mark source-{covered.source.name}"
        class.has-caution={covered.cautions > 0}
        role="img"
        aria-label={label}
        data-tip={label}
      >
        <Icon name={icon_of(covered.topic)}/>
      </span>
      if is_captioned {
        <small class="caption">
          <strong>{covered.topic.label}</strong>
          <span>{describe(covered)}</span>
          if covered.cautions > 0 { <strong>"Caution"</strong> }
        </small>
      }
    }
  </div>
}

// One topic of one ship, in a table that has a column for each topic.
pub view CoverageCell(covered: Coverage) {
  <span class="covered">
    <span class="mark source-{covered.source.name}" class.has-caution={covered.cautions > 0}></span>
    {describe(covered)}
    if covered.cautions > 0 { <span class="sr-only">", with a caution"</span> }
  </span>
}

table meaning(source: Source) -> Str {
  :own      => "Her own notes"
  :borrowed => "Borrowed from a sister"
  :refitted => "None since a refit"
  :nothing  => "No notes"
}

pub view CoverageKey() {
  <ul class="key" aria-label="Key">
    for source in Source.all {
      <li><span class="mark source-{source.name}"></span>{meaning(source)}</li>
    }
    <li><span class="mark source-nothing has-caution"></span>"Has a caution"</li>
  </ul>
}
