// A permit's status, in the register's words.
import ../../src/register { Status }

pub table status_title(status: Status) -> Str {
  :open   => "Open"
  :ready  => "Ready to close"
  :closed => "Closed"
}

pub view PermitStatus(status: Status) {
  <span class="status" class.primary={status is :open} class.success={status is :ready}>
    {status_title(status)}
  </span>
}
