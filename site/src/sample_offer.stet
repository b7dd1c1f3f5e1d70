// What an admin is offered while the register is empty.
import widgets/toasts
import ../../src/sample
import ./layout { Field }

pub view SampleOffer() {
  live offer = Server.sample.offer()

  if @offer is some(some(accounts)) {
    <form
      class="card sample-offer"
      on.submit={
        await Server.sample.load(form)
        toasts.show(
          "The sample is loaded. To release a lot, sign in as {accounts[0].email}.",
          kind: :success,
          duration: 0s,
        )
      }
    >
      <h2>"Try it with a sample depot"</h2>
      <p>
        "This adds invented goods and lots, an incident, and these accounts. Lots can never be erased, so don't load it into a register that you mean to use for real."
      </p>
      <ul class="list">
        for account in accounts {
          <li><div>{account.name}<small>{account.email}</small></div>{account.role.title()}</li>
        }
      </ul>
      <Field
        label="A password for these accounts"
        name="password"
        type="password"
        required
        autocomplete="new-password"
      />
      <button class="primary">"Load the sample depot"</button>
    </form>
  }
}
