// What a wedding's link opens. A visitor signs in or joins here, and then comes back to it.
import router
import ../../src/invitations
import ./layout { Layout }
import ./sign_in { SignInForm }
import ./wedding_header { address_for }

view InvitationScreen(code: Text) at "/join/{code}" in Layout {
  live invited = await Server.invitations.preview(code)

  <title>{@invited.names}</title>
  <main class="flow narrow">
    <h1>{@invited.names}</h1>
    if @invited.is_signed_in {
      <button
        class="primary"
        on.click={
          joined = await Server.invitations.accept(code)
          router.replace(address_for(joined.part, joined.wedding_id))
        }
      >
        if @invited.part is :couple { "Open our album" } else { "See the album" }
      </button>
    } else {
      <SignInForm/>
    }
  </main>
}
