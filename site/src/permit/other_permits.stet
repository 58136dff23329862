// The other permits at this one's address.
import locale
import ../../../src/same_address { OtherPermit }
import ../permit_status { PermitStatus }

const first_shown = 5

pub view OtherPermits(others: List<OtherPermit>) {
  var shows_all = false
  live shown_count = if @shows_all { others.size } else { min(others.size, first_shown) }

  // The button goes, so the keyboard carries on from the first line that's new.
  fn show_all() {
    @shows_all = true
    Window.focus("other-permit-{first_shown}")
  }

  if others.is_empty() { return }
  <div class="other-permits">
    <h2>"Other permits at this address ({others.size})"</h2>
    <ul>
      for i, other in others[..@shown_count] {
        <li>
          <a id="other-permit-{i}" class="permit-number" href="/permits/{other.number}">
            {other.number}
          </a>
          <div class="work">{other.work}</div>
          <small class="muted">
            "{other.contractor} · " <span class="issued">"Issued {locale.date(other.issued)}"</span>
          </small>
          <PermitStatus status={other.status}/>
        </li>
      }
    </ul>
    if @shown_count < others.size {
      <button class="small" on.click={show_all()}>"Show all"</button>
    }
  </div>
}
