// What can be done with the crowd that's being played, besides playing it.
import icons { Icon }
import ./editing
import ./keys
import ./sharing { CopyLink }
import ./venue

pub view CrowdActions() {
  <div class="crowd-actions" on.keyup={keys.hear_tab_from_outside(event)}>
    <button class="ghost" on.click={editing.edit_this_crowd()}>
      <Icon name={icons.pencil}/>"Edit this crowd"
    </button>
    match venue.here {
      :city(_) => {}
      :party(party) => <Share query={venue.party_query(party)}/>
      :own(party) => <Share query={venue.own_query(party.draft)}/>
    }
  </div>
}

view Share(query: Href) {
  <CopyLink class="ghost" query={query}/>
  <p aria-live="polite">
    if sharing.is_copied { "Link copied." }
  </p>
}
