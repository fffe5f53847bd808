// Settles two people's changes to a convoy's ships.
//
// To Stet's form, the list of ships is one value. If someone else has saved a list while she was
// changing hers, the form stops Save, and saves nothing until its question is answered with "Keep
// mine" or "Use theirs". Either answer drops one person's change, so:
// - If sailing_orders.combine can keep both changes, she shouldn't be asked. The form has no third
//   answer, so this puts the combined list in it as hers, and answers "Keep mine" for her.
// - Otherwise this draws the question, with both lists in full.
import editing { Draft }
import notices { Notice, Notices }
import ../../share/plans { Place, Plan }
import ./sailing_orders

// `saved` is the convoy's order as it is now.
pub view OrderClash(
  edit plan: Draft<Plan>,
  saved: List<Place>,
  title_of: later live fn(Str) -> Text,
) {
  var base = saved
  var explanation: Text? = none
  live mine = @plan.order.map(place => Place { ship_id: place.ship_id.text() })
  live question = notices.all.first_where(is_question)

  // `combine` tells who changed what by comparing both lists with `base`, which the form doesn't
  // give out. Once her list takes account of what's saved, that's no longer a change of theirs.
  fn take_account_of_saved() { @base = saved }

  // This covers a list that she hasn't touched, and one that "Use theirs" has replaced.
  task follow_while_the_same {
    run while @mine == saved
    restart on saved

    take_account_of_saved()
  }

  task combine_without_asking {
    run while @question is some(question)
    restart on saved

    @explanation = none
    order = sailing_orders.combine(@base, @mine, saved) else return
    @plan.order.clear()  // `set` wouldn't take an order that they've emptied between them.
    for place in order { @plan.order.push(Draft.of(place)) }
    take_account_of_saved()

    // An answer clears the form's own message, and its mark on the name.
    is_renamed = notices.all.any(it => it.kind is :changed_elsewhere and it.field == "name")
    @explanation = explain(is_renamed)
    question.choose(:keep_mine)
  }

  if @explanation is some(text) { <p class="form-error" role="alert">{text}</p> }
  <Notices field="order" class="order-clash">
    view show(notice) {
      if is_question(notice) {
        <WhichList
          question={notice}
          mine={@mine.map(it => title_of(it.ship_id))}
          theirs={saved.map(it => title_of(it.ship_id))}
          on.keep_mine={take_account_of_saved()}
        />
      }
    }
  </Notices>
}

fn is_question(notice: Notice) -> Bool {
  notice.field == "order" and notice.choices.any(it => it.choice is :keep_mine)
}

fn explain(is_renamed: Bool) -> Text {
  stopped = "That wasn't saved, because this has changed since you opened it."
  name = if is_renamed { " The name has changed too." } else { "" }
  "{stopped} The list now has both changes.{name} Please check it and try again."
}

view WhichList(question: Notice, mine: [Text], theirs: [Text], on.keep_mine) {
  <p>"Someone else has changed the ships too. Which list do you want to keep?"</p>
  <div class="fields">
    <Option title="Your list" ships={mine}>
      <notices.Button notice={question} choice={:keep_mine} on.click={on.keep_mine()}>
        "Keep mine"
      </notices.Button>
    </Option>
    <Option title="Their list" ships={theirs}>
      <notices.Button notice={question} choice={:use_theirs}>"Use theirs"</notices.Button>
    </Option>
  </div>
}

view Option(title: Str, ships: [Text], children: view()) {
  <div role="group" aria-label={title}>
    <strong>{title}</strong>
    <ol>
      for at, ship in ships key at { <li>{ship}</li> }
    </ol>
    children()
  </div>
}
