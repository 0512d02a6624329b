// The cheaper versions that the page offers when supporters fall short.
import icons { Icon }
import ./entries { VersionEntry }
import ./form_dialog { FormDialog, MoneyField }
import ./money { Price, dollars }
import ./offers { Offers }
import ./request { Request, RequestId, Version }
import ./session

// The request that's being scaled down, and the most that its supporters can pay.
var scaling: (Request, Price)? = none

pub fn choose(id: RequestId, cheaper: Version?) {
  session.change_at_once(it => it.choose(id, cheaper))
}

pub view CheaperOffers(request: Request, offers: Offers) {
  <div class="offers row" role="group" aria-label="Cheaper versions">
    if offers.fallback is some(version) {
      <button on.click={choose(request.id, version)}>
        <Icon name={icons.tag}/>
        "Switch to “{version.title}” for {dollars(version.cost)}"
      </button>
    }
    <button on.click={@scaling = (request, offers.ceiling)}>
      <Icon name={icons.scissors}/>
      "Scale it down to {dollars(offers.ceiling)} or less"
    </button>
  </div>
}

pub view ScalingForms() {
  if @scaling is some((request, ceiling)) {
    <ScalingForm key={request.id} request={request} ceiling={ceiling}/>
  }
}

view ScalingForm(request: Request, ceiling: Price) {
  var entry =
    VersionEntry.showing(Version { title: "{request.wish.full.title}, scaled down", cost: ceiling })
  var problem: Text? = none
  var shown = session.snapshot(:terms(request.id))

  fn save() {
    version = @entry.read("the cheaper version") catch mistake {
      @problem = mistake.message
      return
    }

    if version.cost > ceiling {
      @problem = "The supporters can't pay more than {dollars(ceiling)}."
      return
    }

    id = request.id
    @problem = session.change_if_still_so(@shown, it => it.choose(id, version))
    if @problem is none { @scaling = none }
  }

  <FormDialog
    title="Scale it down"
    submit="Put it on the floor"
    problem={@problem}
    on.submit={save()}
    on.close={@scaling = none}
  >
    <p class="muted">
      "{dollars(ceiling)} would take all that the supporters have left. "
      "You'll see who pays what before anything is spent."
    </p>
    <div class="name-and-price">
      <label>
        "What it would buy" <input autofocus autocomplete="off" value={edit @entry.title}/>
      </label>
      <MoneyField label="Cost" typed={edit @entry.cost}/>
    </div>
  </FormDialog>
}
