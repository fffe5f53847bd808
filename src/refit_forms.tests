// Two editors correcting one refit, each through the page.
import test_tabs { BrowserTab, css, role }
import server/scenarios
import ../share/entries { Topics, Work }
import ../share/topics { Topic }
import ./briefings
import ./main { play }
import ./refits
import ./sample_fleet { Fleet, sample_fleet }
import ./scene_pages { save }
import ./scene_people { invited }
import ./scene_records { day, section_of, texts, work, write_note }

with scenarios, test_tabs

const topics_rule = "Choose the topics that the refit affects."

// Gives Kaisla a refit of these topics, and returns two editors' tabs that are correcting it.
fn both_correcting(fleet: Fleet, topics: List<Topic>) -> (BrowserTab, BrowserTab) {
  _ = fleet.editor.send(Server.refits.record(fleet.tanker, Work {
    ..work(on: "2020-06-01"),
    topics,
  }))

  address: Text = "/ships/{fleet.tanker}"
  tabs = (fleet.editor.open_tab(address), invited("Eeva", :editor).0.open_tab(address))
  for tab in [tabs.0, tabs.1] { tab.click("Correct the refit of Jun 1, 2020") }
  tabs
}

fn box(topic: Topic) -> Text { role(:checkbox, topic.label) }

fn toggle(tab: BrowserTab, topics: [Topic]) {
  for topic in topics { tab.click(box(topic)) }
}

fn ticked(tab: BrowserTab) -> List<Topic> { Topic.all.filter(topic => tab.is_checked(box(topic))) }

fn marked(tab: BrowserTab) -> List<Topic> {
  Topic.all.filter(topic => tab.attribute(box(topic), "aria-invalid") == "true")
}

fn saved_topics(fleet: Fleet) -> List<Topic> {
  refit = fleet.aino.send(Server.briefings.of_ship(fleet.tanker)).refits[0]
  Topic.all.filter(topic => refit.work.topics.has(topic))
}

test "saving is stopped once, with both editors' topics in the form and just the other's marked" {
  play(() => {
    fleet = sample_fleet()
    _ = write_note(fleet.aino, fleet.tanker, "Sticks in ridges.", :ice, on: "2019-02-01")
    (first, second) = both_correcting(fleet, [:engine, :steering])
    toggle(first, [:towing, :steering])
    if each(false, true) { first.set_network(:offline) }
    toggle(second, [:ice])
    save(second)

    save(first)
    expect ticked(first) == [:towing, :engine, :ice] and marked(first) == [:ice]
    expect saved_topics(fleet) == [:engine, :steering, :ice]
    save(first)
    expect saved_topics(fleet) == [:towing, :engine, :ice]
    expect texts(section_of(fleet.aino, fleet.tanker, :ice).history) == ["Sticks in ridges."]
  })
}

test "if two editors untick all of a refit's topics between them, one has to be ticked again" {
  play(() => {
    fleet = sample_fleet()
    (first, second) = both_correcting(fleet, [:engine, :steering])
    toggle(first, [:engine])
    if each(false, true) { first.set_network(:offline) }
    toggle(second, [:steering])
    save(second)

    for _ in 0..2 { save(first) }
    expect ticked(first).is_empty() and marked(first).all(it => it is :engine | :steering)
    expect first.is_visible(topics_rule) and saved_topics(fleet) == [:engine]
    toggle(first, [:deck])
    save(first)
    expect saved_topics(fleet) == [:deck]
  })
}

test "another editor's new last day is marked, and is saved along with the first one's tick" {
  play(() => {
    fleet = sample_fleet()
    address: Text = "/ships/{fleet.tern}"
    (first, second) = (fleet.editor.open_tab(address), invited("Eeva", :editor).0.open_tab(address))
    for tab in [first, second] { tab.click("Correct the refit of Aug 20, 2025") }
    toggle(first, [:steering])
    second.type("Last day of the work", "2026-06-01")
    save(second)

    save(first)
    expect first.value("Last day of the work") == "2026-06-01"
    expect first.attribute("Last day of the work", "aria-invalid") == "true"
    expect marked(first).is_empty()
    save(first)
    saved = fleet.aino.send(Server.briefings.of_ship(fleet.tern)).refits[0].work
    expect saved.topics == [:engine, :deck, :steering] and saved.finished == day("2026-06-01")
    expect first.texts(css(".tile .count"))[1..4]
      == ["None since refit", "None since refit", "1 own note"]
  })
}

test "whatever two editors tick and untick, both changes are shown and then saved" (
  recorded: Topics,
  by_first: Set<Topic>,
  by_second: Set<Topic>,
  is_offline: Bool,
) {
  set_time_limit(120s)
  theirs = Topic.all.filter(it => recorded.has(it) != by_second.has(it))
  both = Topic.all.filter(it => recorded.has(it) != (by_first.has(it) or by_second.has(it)))
  if theirs.is_empty() or by_second.is_empty() { return }  // Nothing else would have been saved.
  play(() => {
    fleet = sample_fleet()
    (first, second) = both_correcting(fleet, recorded)
    first.type("What was done", "New bow.")
    toggle(first, Topic.all.filter(it => by_first.has(it)))

    if is_offline { first.set_network(:offline) }
    toggle(second, Topic.all.filter(it => by_second.has(it)))
    save(second)

    save(first)
    expect ticked(first) == both and saved_topics(fleet) == theirs
    expect marked(first).all(it => by_first.has(it) or by_second.has(it))
    expect marked(first).size >= by_second.count(it => not by_first.has(it))
    save(first)
    expect saved_topics(fleet) == if both.is_empty() { theirs } else { both }
  })
}
