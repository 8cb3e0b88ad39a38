// The first page of the reconciliation, with a box for each person's seal.
import time { Date }
import ../desk
import ../show

pub view StatementPaper() {
  <article class="panel paper">
    <div class="letterhead">
      <div>
        <h2>{desk.report.title}</h2>
        <p>{desk.report.parties}</p>
        <p class="stage">{desk.report.status}</p>
      </div>
      <div class="seals">
        <SealBox
          title="Prepared"
          name={desk.valid_sign_off?.preparer else ""}
          date={desk.valid_sign_off?.date}
        />
        <SealBox
          title="Reviewed"
          name={desk.valid_sign_off?.reviewer else ""}
          date={desk.valid_sign_off?.date}
        />
      </div>
    </div>
    for group in desk.report.totals key group.title {
      <div class="group">
        <h3>{group.title}</h3>
        <dl>
          for figure in group.figures key figure.label {
            <div class.total={figure.is_total}>
              <dt>{figure.label}</dt><dd>{show.yen(figure.yen)}</dd>
            </div>
          }
        </dl>
      </div>
    }
  </article>
}

// The seal is drawn like a Japanese office's date stamp. The status says the same in words.
view SealBox(title: Str, name: Str, date: Date?) {
  <div class="seal-box" aria-hidden="true">
    <small>{title}</small>
    if date is some(day) and not name.is_empty() {
      <div class="seal">
        <span>"{day.year}"</span>
        <b>{name.words().list().first() else ""}</b>
        <span>{show.day(day)}</span>
      </div>
    }
  </div>
}
