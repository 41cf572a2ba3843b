// Says who assembled an ad and where its video is, and lets artists change that.
import calls
import editing { Draft }
import icons { Icon }
import locale
import widgets/dialog
import ../../src/assembly { Assembled }
import ./layout { Field, FormFooter }
import ./parts { VideoLocation }

pub view AssemblyPanel(assembled: Assembled, may_make: Bool) {
  live decision = calls.deciding_on(assembled)
  var is_editing = false

  <div class="card row assembled">
    <Icon name={icons.circle_check_big}/>
    <div>
      <strong>"Assembled by {assembled.artist} on {locale.moment_date(assembled.at)}"</strong>
      <VideoLocation location={assembled.location} label="The finished video"/>
    </div>
    if may_make {
      <button class="end" on.click={@is_editing = true}>"Say where it is"</button>
      <button
        class="ghost"
        on.click={
          detail = "If anyone has an order for it, it goes back among the open ads."
          if await dialog.confirm("Reopen this ad?", detail, accept: "Yes, reopen") {
            await Server.assembly.take_back(@decision.seen)
          }
        }
      >
        "Reopen"
      </button>
    }
  </div>
  if @is_editing {
    <LocationDialog assembled={assembled} on.close={@is_editing = false}/>
  }
}

view LocationDialog(assembled: Assembled, on.close) {
  var draft = Draft.of(assembled.location)
  var opened_for = assembled.at  // This stays as it is if the ad is cut again meanwhile.

  <dialog.Dialog aria-label="Where the video is" on.close={on.close()}>
    <form
      edits={edit @draft}
      key={assembled.number}
      on.submit={
        await Server.assembly.set_location(assembled.number, @opened_for, form)
        on.close()
      }
    >
      <h2>"Where is the finished video?"</h2>
      <Field label="Link or folder" value={edit @draft} autofocus/>
      <FormFooter dismiss="Cancel" submit="Save" on.close={on.close()}/>
    </form>
  </dialog.Dialog>
}
