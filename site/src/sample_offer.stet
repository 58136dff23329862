// What the admin is offered while the register is empty.
import locale
import widgets/toasts
import ../../share/sample_people { SamplePerson }
import ../../src/samples
import ./layout { Field }

pub view SampleOffer() {
  <form
    class="card short-form"
    on.submit={
      await Server.samples.load(form)
      toasts.show("The sample town is loaded. Its accounts are under People.", kind: :success)
    }
  >
    <h2>"Try it with a sample town"</h2>
    <p>
      "This adds six invented permits, and accounts for {locale.list(SamplePerson.all.map(it => Text(it.email)))}."
    </p>
    <p class="alert warning">
      "History is permanent, so the samples can't be removed. Don't load them into a register that you'll use for real."
    </p>
    <Field
      label="A password for the sample accounts"
      name="password"
      type="password"
      required
      autocomplete="new-password"
    />
    <button class="primary">"Load the sample town"</button>
  </form>
}
