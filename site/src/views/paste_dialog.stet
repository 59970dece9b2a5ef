// Where someone pastes or opens their own series. The board doesn't change until they accept.
import uploads
import widgets/dialog
import ../display/wording
import ../rules/grid { max_bytes }
import ../rules/pasting { Pasted }
import ../rules/sheet { Sheet }

type Draft = blank | unreadable(Text) | readable(Pasted)

const example =
  "date,GDP growth,Inflation,Policy rate\n1990 Q1,4.4,5.2,8.25\n1990 Q2,1.5,4.6,8.24\n…"

fn draft_of(text: Str) -> Draft {
  if text.is_blank() { return :blank }
  :readable(pasting.read(text) catch problem { return :unreadable(problem.message) })
}

// The caller keeps `text`, so that it outlasts a stray Escape.
pub view PasteDialog(edit text: Text, on.accept: Sheet, on.close) {
  var file_problem: Text? = none
  live draft = draft_of(@text)

  action open_file(file: File) {
    restart if running

    if Files.size(file) > max_bytes {
      @file_problem = "That file is over 2 MB, which is too much."
    } else if await Files.read_text(file) is some(contents) {
      (@text, @file_problem) = (contents, none)
    } else {
      @file_problem = "That file isn't plain text. Save it as CSV in UTF-8, or copy its cells."
    }
  }

  <dialog.Dialog aria-label="Your own series" class="paste" on.close={on.close()}>
    <form on.submit={if @draft is :readable(pasted) { on.accept(pasted.sheet) }}>
      <h2>"Your own series"</h2>
      <p class="muted">
        "Copy cells from a spreadsheet, with a column for each series and a row for each period. Names and dates are optional. Nothing leaves this browser."
      </p>
      <textarea
        aria-label="Series to read"
        placeholder={example}
        spellcheck="false"
        autofocus
        value={edit @text}
        on.input={@file_problem = none}
      ></textarea>
      <div class="report" role="status">
        if @file_problem is some(message) { <p class="danger">{message}</p> }
        <Report draft={@draft}/>
      </div>
      <footer>
        <uploads.FileButton
          accept=".csv,.tsv,.txt,text/*"
          multiple={false}
          class="open"
          on.files={for file in value { open_file(file) }}
        >
          "Open a file"
        </uploads.FileButton>
        <button type="button" on.click={on.close()}>"Cancel"</button>
        <button class="primary" disabled={@draft is not :readable(_)}>"Use these series"</button>
      </footer>
    </form>
  </dialog.Dialog>
}

view Report(draft: Draft) {
  match draft {
    :blank => {}
    :unreadable(message) => <p class="danger">{message}</p>
    :readable(pasted) => {
      <p class="summary">{wording.summary(pasted.sheet)}</p>
      for note in pasted.notes { <p class="muted">{note}</p> }
    }
  }
}
