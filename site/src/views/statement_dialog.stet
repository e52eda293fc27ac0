// A preview of the statement, with the ways to send it.
import icons { Icon }
import widgets/dialog
import widgets/toasts
import ../export/formats
import ../export/statement { Section }
import ../rules/account { Figures }
import ../state/desk
import ../state/screen

pub view StatementDialog(figures: Figures) {
  live written = statement.write(desk.account, figures)
  live name =
    "{desk.call.vessel} {if @written.is_final { "final" } else { "provisional" }} statement"

  action copy_text() {
    skip if running

    if await Clipboard.write(formats.plain_text(@written)) {
      toasts.show("Copied, ready for an e-mail.", kind: :success)
    } else {
      toasts.show("This browser wouldn't copy it.", kind: :error)
    }
  }

  fn download_document() {
    Files.download(Files.from_bytes("{@name}.html", "text/html", formats.document(@written).text()))
  }

  // Without the byte-order mark, Excel garbles the quotation marks.
  fn download_spreadsheet() {
    Files.download(
      Files.from_bytes(
        "{@name}.csv",
        "text/csv",
        "\u{feff}" + formats.spreadsheet(desk.account, figures),
      )
    )
  }

  <dialog.Dialog class="statement" aria-label="Statement" on.close={screen.show_overlay(none)}>
    <header>
      <button class="primary" on.click={download_document()}>
        <Icon name={icons.download}/>"Download to print"
      </button>
      <button on.click={download_spreadsheet()}><Icon name={icons.sheet}/>"Disputes as CSV"</button>
      <button on.click={copy_text()}><Icon name={icons.clipboard}/>"Copy as text"</button>
      <button
        class="ghost icon close"
        aria-label="Close the statement"
        on.click={screen.show_overlay(none)}
      >
        <Icon name={icons.x}/>
      </button>
    </header>
    <article class="paper" tabindex="0">
      <h2>{@written.title}</h2>
      <p>{@written.subtitle}</p>
      <p class="stamp" class.success={@written.is_final} class.warning={not @written.is_final}>
        {@written.standing}
      </p>
      for section in @written.sections key section.title { <SectionPreview section={section}/> }
      <p class="more">"The download goes on with both parties' time sheets."</p>
    </article>
  </dialog.Dialog>
}

view SectionPreview(section: Section) {
  <h3>{section.title}</h3>
  if not section.note.is_empty() { <p>{section.note}</p> }
  for index, entry in section.entries key index {
    if not entry.title.is_empty() { <h4>{entry.title}</h4> }
    <dl>
      for line, fact in entry.facts key line {
        <dt>{fact.name}</dt>
        <dd><b>{fact.lead}</b>{fact.value}</dd>
      }
    </dl>
  }
}
