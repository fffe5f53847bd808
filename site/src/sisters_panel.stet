// A ship's sisters, beside her briefing.
import ../../src/briefings { Briefing }
import ./refits_panel { TopicBadges }

pub view SistersPanel(briefing: Briefing) {
  <section class="panel" id="sisters">
    <header>
      <h2>"Sisters"</h2>
      if briefing.group is some(group) { <a href="/groups/{group.id}">{group.design.name}</a> }
    </header>
    if briefing.sisters.is_empty() {
      <p class="muted">"None is on record, so she borrows nothing."</p>
    }
    for sister in briefing.sisters {
      <div class="sister">
        <a href="/ships/{sister.id}">{sister.name}</a>
        if sister.refitted.is_empty() {
          <small class="muted">"No refits"</small>
        } else {
          <small class="muted">"Lends nothing on her refitted topics:"</small>
          <TopicBadges topics={sister.refitted}/>
        }
      </div>
    }
  </section>
}
