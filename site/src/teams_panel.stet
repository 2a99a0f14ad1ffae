// Where an organizer keeps a derby's teams, and says whose word counts for them.
import calls
import editing { Draft }
import icons { Icon }
import locale
import text_search
import widgets/combobox { Option }
import widgets/dialog
import widgets/toasts
import ../../src/derbies { DerbyPage, ListedTeam }
import ../../src/rows { TeamDetails }
import ../../src/teams
import ./layout { Field }

pub view TeamsPanel(derby: DerbyPage) {
  var is_adding = false

  <section>
    <header>
      <h2>"Teams"</h2>
      <button on.click={@is_adding = true}><Icon name={icons.plus}/>"Add a team"</button>
    </header>
    if derby.teams.is_empty() {
      <p class="muted">"There are no teams. A team has up to four anglers, who share one bag."</p>
    }
    <ul class="list teams">
      for team in derby.teams { <TeamRow derby={derby} team={team}/> }
    </ul>
    <VouchingSetting derby={derby}/>
    if @is_adding {
      <NewTeamDialog derby={derby} on.close={@is_adding = false}/>
    }
  </section>
}

view TeamRow(derby: DerbyPage, team: ListedTeam) {
  live name = team.details.name
  live members = derby.anglers.filter(it => team.details.member_ids.has(it.id))
  live decision = calls.deciding_on(team)
  var is_editing = false

  <li>
    <div>
      <b>{@name}</b>
      <small>
        if @members.is_empty() {
          "No members"
        } else {
          {locale.list(@members.map(it => copy it.name))}
        }
      </small>
    </div>
    <button class="small" aria-label="Edit {@name}" on.click={@is_editing = true}>"Edit"</button>
    <button
      class="small ghost"
      aria-label="Delete the team {@name}"
      on.click={
        if await dialog.confirm("Delete {@name}?", accept: "Delete it", is_destructive: true) {
          await Server.teams.delete(derby.id, @decision.seen)
        }
      }
    >
      "Delete"
    </button>
    if @is_editing {
      <EditTeamDialog derby={derby} team={team} on.close={@is_editing = false}/>
    }
  </li>
}

view NewTeamDialog(derby: DerbyPage, on.close) {
  var draft = Draft<TeamDetails>.blank()

  <dialog.Dialog aria-label="New team" on.close={on.close()}>
    <form
      edits={edit @draft}
      key={derby.id}
      on.submit={
        _ = await Server.teams.create(derby.id, form)
        on.close()
      }
    >
      <h2>"New team"</h2>
      <TeamFields draft={edit @draft} derby={derby}/>
      <footer>
        <button type="button" on.click={on.close()}>"Cancel"</button>
        <button class="primary">"Create team"</button>
      </footer>
    </form>
  </dialog.Dialog>
}

view EditTeamDialog(derby: DerbyPage, team: ListedTeam, on.close) {
  var draft = Draft.of(team.details)

  <dialog.Dialog aria-label="Edit team" on.close={on.close()}>
    <form
      edits={edit @draft}
      key={team.id}
      on.submit={
        await Server.teams.update(derby.id, team.id, form)
        on.close()
      }
    >
      <h2>"Edit team"</h2>
      <TeamFields draft={edit @draft} derby={derby}/>
      <footer>
        <button type="button" on.click={on.close()}>"Cancel"</button>
        <button class="primary">"Save team"</button>
      </footer>
    </form>
  </dialog.Dialog>
}

view TeamFields(edit draft: Draft<TeamDetails>, derby: DerbyPage) {
  var search = ""
  live entered = derby.anglers.map(it => Option { value: it.id, label: it.name })

  // Someone who withdraws while the form is open keeps a chip, so that it can be removed.
  live chosen = @draft.member_ids.map(id => {
    @entered.first_where(it => it.value == id.text())
      else Option { value: id.text(), label: "Someone who has left" }
  })

  <Field label="Team name" value={edit @draft.name} placeholder="The Loons" required autofocus/>
  <div class="members-field">
    <label for="members">"Members"</label>
    <combobox.MultiSelect
      id="members"
      form-part={edit @draft.member_ids}
      chosen={@chosen}
      options={@entered.filter(it => text_search.contains(it.label, @search))}
      placeholder="Up to four anglers"
      no_options="Nobody by that name has entered"
      on.search={@search = value}
      on.change={@draft.member_ids.set(value.map(it => copy it.value))}
    />
  </div>
}

view VouchingSetting(derby: DerbyPage) {
  var draft = Draft.of(derby.teammates_may_vouch)

  <form
    edits={edit @draft}
    key={derby.id}
    on.submit={
      await Server.teams.set_vouching(derby.id, form)
      toasts.show("The setting is saved.", kind: :success)
    }
  >
    <label><input type="checkbox" checked={edit @draft}/>"Teammates may vouch for team fish"</label>
    <small class="muted">
      "Turn this off if boat partners are drawn. A fish whose partner is a teammate then counts only for its angler."
    </small>
    <footer><button>"Save setting"</button></footer>
  </form>
}
