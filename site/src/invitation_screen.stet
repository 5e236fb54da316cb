// What a wedding's link opens. A visitor signs in or joins here, and then comes back to it.
import router
import ../../src/invitations
import ../../src/state { Part }
import ./layout { Layout }
import ./sign_in { SignInForm }
import ./wedding_header { address_for }
import ./welcome { Welcome }

table lead_for(part: Part) -> Str {
  :couple   => "Congratulations! Choose your album's size, cover and pages, and then invite your family to order copies."
  :relative => "You're invited to order a copy of their wedding album. You name the most you'd pay, and they never see it."
}

view InvitationScreen(code: Text) at "/join/{code}" in Layout {
  live invited = await Server.invitations.preview(code)

  <title>{@invited.names}</title>
  <Welcome title={@invited.names} lead={lead_for(@invited.part)} cover_title={@invited.names}>
    if @invited.is_signed_in {
      <div class="card stack sign-in">
        <h2>"You're signed in"</h2>
        <button
          class="primary"
          on.click={
            joined = await Server.invitations.accept(code)
            router.replace(address_for(joined.part, joined.wedding_id))
          }
        >
          if @invited.part is :couple { "Open our album" } else { "See the album" }
        </button>
        <a href="/">"Not now"</a>
      </div>
    } else {
      <SignInForm/>
    }
  </Welcome>
}
