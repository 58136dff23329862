// The head of a permit's record, ruled like the title block of a drawing.
import ../../../src/records { Record }
import ../dates { day_text }

// `children` goes in the bottom row.
pub view TitleBlock(record: Record, children: view()) {
  live particulars = record.particulars

  <div class="title-block">
    <hgroup>
      <p class="eyebrow">"Building permit " <span class="permit-number">{record.number}</span></p>
      <h1>{@particulars.address}</h1>
      <p class="work">{@particulars.work}</p>
    </hgroup>
    <p class="seal" class.is-closed={record.closed is not none}>
      if record.closed is none { "Open" } else { "Closed" }
    </p>
    <dl>
      <div><dt class="eyebrow">"Owner"</dt><dd>{@particulars.owner}</dd></div>
      <div><dt class="eyebrow">"Contractor"</dt><dd>{record.contractor}</dd></div>
      <div>
        <dt class="eyebrow">"Issued"</dt>
        <dd>"{day_text(record.issued.at)} by {record.issued.name}"</dd>
      </div>
      if record.closed is some(closing) {
        <div>
          <dt class="eyebrow">"Closed"</dt><dd>"{day_text(closing.at)} by {closing.name}"</dd>
        </div>
      }
    </dl>
    <div class="bottom-row">children()</div>
  </div>
}
