// The box for one of the four lists, with what the page has made of it.
import icons { Icon }
import uploads
import widgets/toasts
import ../draft
import ../erasing { may_erase }
import ../reading/sheets { Remark, Sheet }
import ../sample/sample

const max_remarks = 200

table hint(sheet: Sheet) -> Str {
  :staff       => "Name and job. Add email, logins and status (active or left) if you have them. Separate logins with semicolons, commas or line breaks."
  :job_changes => "Who moved, their old job and the date. Optional, but it finds leftover access."
  :accounts    => "Who has which tool. Add a role, such as Admin, a status and the date it was granted."
  :sign_ins    => "Who, which tool, and a date or “never”. Optional, but it finds idle accounts."
}

action read_file(sheet: Sheet, file: File) {
  queue if running

  if await Files.read_text(file) is some(text) {
    may_replace = draft.pasted.text(sheet).is_blank()
      or await may_erase("Replace what's in “{sheet.title}” with {Files.name(file)}?", "Replace it")
    if may_replace { draft.set_text(sheet, text) }
  } else {
    toasts.show(
      "{Files.name(file)} isn't UTF-8 text. Copy its cells and paste them instead.",
      kind: :error,
    )
  }
}

pub view PasteBox(sheet: Sheet) {
  live problems = draft.reading.problems.filter(remark => remark.sheet == sheet)
  live notices = draft.reading.notices.filter(remark => remark.sheet == sheet)
  live column_notes = draft.reading.column_notes.get(sheet) else []
  live row_count = draft.reading.row_counts[sheet]

  fn take_files(files: [File]) {
    if files is [file] {
      read_file(sheet, file)
    } else if files.size > 1 {
      toasts.show(
        "A box takes one file. Put their rows together, under one row of headings.",
        kind: :error,
      )
    }
  }

  <uploads.DropZone class="paste-box" id="box-{sheet.name}" on.files={take_files(value)}>
    <header class="row">
      <span class="step">"{Int(sheet) + 1}"</span>
      <h3>{sheet.title}</h3>
      if not @problems.is_empty() {
        <span class="badge danger">{@problems.size.with_noun("problem", "problems")}</span>
      } else if @row_count > 0 {
        <span class="badge success">{@row_count.with_noun("row", "rows")}</span>
      }
      <uploads.FileButton
        class="ghost small end"
        aria-label="Open a file for {sheet.title}"
        accept=".csv,.tsv,.txt"
        multiple={false}
        on.files={take_files(value)}
      >
        <Icon name={icons.upload}/>"File"
      </uploads.FileButton>
    </header>
    <p class="muted">{hint(sheet)}</p>
    <textarea
      aria-label={sheet.title}
      spellcheck="false"
      placeholder={sample.text_of(sheet).lines()[..2].join("\n")}
      value={draft.pasted.text(sheet)}
      on.input={draft.set_text(sheet, value)}
    ></textarea>
    // These are apart from the remarks, which scroll and are cut short.
    if not @column_notes.is_empty() {
      <div class="column-notes">
        for note in @column_notes { <p>{note}</p> }
      </div>
    }
    <Remarks remarks={@problems} class="remarks danger"/>
    <Remarks remarks={@notices} class="remarks muted"/>
  </uploads.DropZone>
}

view Remarks(remarks: [Remark], ...ul) {
  var shows_all = false

  if remarks.is_empty() { return }
  shown = if @shows_all { remarks.size } else { min(remarks.size, max_remarks) }
  <ul ...>
    for at, remark in remarks[..shown] key at {
      <li>"Line {remark.line}: {remark.text}"</li>
    }
    if remarks.size > shown {
      <li>
        <button class="link" on.click={@shows_all = true}>
          "Show {remarks.size - shown} more"
        </button>
      </li>
    }
  </ul>
}
