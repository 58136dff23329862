// A link to the file that came with a revision, if one did.
import icons { Icon }
import ../../../src/record/stamp { Stamp }

pub view DrawingLink(number: Str, submitted: Stamp) {
  if submitted.drawing is some(file_name) {
    <a
      class="drawing-link"
      href="/drawings/{number}/{submitted.entry}"
      target="_blank"
      rel="external"
    >
      <Icon name={icons.paperclip}/>{file_name}
    </a>
  }
}
