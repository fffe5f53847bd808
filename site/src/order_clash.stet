// A form takes a convoy's ships for one part. If two people have changed that, it stops Save, and
// asks which to keep until it's answered. This answers where the rule can, and otherwise shows
// both.
import editing { Draft }
import notices { Notice, Notices }
import ../../share/plans { Place, Plan }
import ./sailing_orders

// `saved` is the convoy's order as it is now.
pub view OrderClash(
  edit plan: Draft<Plan>,
  saved: List<Place>,
  title_of: later live fn(Str) -> Text,
) {
  var base = saved  // the saved order that the form's was made from
  var explanation: Text? = none
  live mine = @plan.order.map(place => Place { ship_id: place.ship_id.text() })
  live question = notices.all.first_where(is_question)

  task follow_saved {
    run while @mine == saved
    restart on saved

    @base = saved
  }

  task answer_if_clear {
    run while @question is some(question)
    restart on saved

    @explanation = none
    order = sailing_orders.combine(@base, @mine, saved) else return
    @plan.order.clear()  // `set` wouldn't take an order that they've emptied between them.
    for place in order { @plan.order.push(Draft.of(place)) }
    @base = saved

    // An answer clears the form's own message, and its mark on the name.
    is_renamed = notices.all.any(it => it.kind is :changed_elsewhere and it.field == "name")
    @explanation = explain(is_renamed)
    question.choose(:keep_mine)
  }

  if @explanation is some(text) { <p class="form-error" role="alert">{text}</p> }
  <Notices field="order" class="order-clash">
    view show(notice) {
      if is_question(notice) {
        <p>"Someone else has changed the ships too. Which list do you want to keep?"</p>
        <div class="fields">
          <Option title="Your list" ships={@mine.map(it => title_of(it.ship_id))}>
            <notices.Button notice={notice} choice={:keep_mine} on.click={@base = saved}>
              "Keep mine"
            </notices.Button>
          </Option>
          <Option title="Their list" ships={saved.map(it => title_of(it.ship_id))}>
            <notices.Button notice={notice} choice={:use_theirs}>"Use theirs"</notices.Button>
          </Option>
        </div>
      }
    }
  </Notices>
}

fn is_question(notice: Notice) -> Bool {
  notice.field == "order" and notice.choices.any(it => it.choice is :keep_mine)
}

fn explain(is_renamed: Bool) -> Text {
  stopped = "That wasn't saved, because this has changed since you opened it."
  name = if is_renamed { " The name has changed too." } else { "" }
  "{stopped} The list now has both changes.{name} Please check it and try again."
}

view Option(title: Str, ships: [Text], children: view()) {
  <div role="group" aria-label={title}>
    <strong>{title}</strong>
    <ol>
      for at, ship in ships key at { <li>{ship}</li> }
    </ol>
    children()
  </div>
}
