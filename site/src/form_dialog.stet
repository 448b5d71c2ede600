import widgets/dialog

// A form in a dialog. A stray click outside doesn't close it, since that would lose what's typed.
pub view FormDialog(title: Str, accept: Str, refusal: Str, on.submit, on.close, children: view()) {
  <dialog.AlertDialog aria-label={title} on.close={on.close()}>
    <form on.submit={on.submit()}>
      <h2>{title}</h2>
      children()
      if not refusal.is_empty() { <p class="alert danger" role="alert">{refusal}</p> }
      <footer>
        <button type="button" on.click={on.close()}>"Cancel"</button>
        <button class="primary">{accept}</button>
      </footer>
    </form>
  </dialog.AlertDialog>
}
