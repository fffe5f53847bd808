// All the sister groups.
import icons { Icon }
import text_search
import ../../src/account
import ../../src/groups { ListedGroup }
import ./group_forms { CreateGroupDialog }
import ./layout { Shell }

view GroupsScreen(edit search: Text = "") at "/groups" in Shell {
  live all = await Server.groups.list()
  live is_editor = await Server.account.is_editor()
  live shown = @all.filter(group => {
    text_search.contains(
      "{group.design.name} {group.design.yard} {group.ship_names.join(" ")}",
      @search,
    )
  })

  var is_creating = false

  <title>"Sister groups"</title>
  <header>
    <hgroup>
      <h1>"Sister groups"</h1>
      <p>"Ships that were built to one design borrow each other's notes, until a refit."</p>
    </hgroup>
    if @is_editor {
      <button class="primary" on.click={@is_creating = true}>
        <Icon name={icons.plus}/>"New group"
      </button>
    }
  </header>
  if @all.is_empty() {
    <p class="empty">"There are no sister groups yet. A fleet editor makes them."</p>
  } else {
    <input
      type="search"
      aria-label="Search groups"
      placeholder="Design, yard or ship"
      value={edit @search}
    />
    if @shown.is_empty() { <p class="empty">"No group matches that."</p> }
  }
  <ul class="group-cards">
    for group in @shown { <GroupCard group={group}/> }
  </ul>
  if @is_creating { <CreateGroupDialog on.close={@is_creating = false}/> }
}

view GroupCard(group: ListedGroup) {
  <li>
    <a class="card" href="/groups/{group.id}" aria-label={group.design.name}>
      <div class="row">
        <h2>{group.design.name}</h2>
        <span class="badge end">{group.ship_names.size.with_noun("ship", "ships")}</span>
      </div>
      if not group.design.yard.is_blank() { <p class="muted">{group.design.yard}</p> }
      <p class="members">{group.ship_names.join(", ")}</p>
    </a>
  </li>
}
