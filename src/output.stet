// Notices when what's printed isn't getting out, as on a full disk. A print can't fail by itself.
import io
import system { FsError, Stdout }

pub data Lost { reason: FsError }

// An io.Error has the words for each reason.
pub fn Lost.message(self) -> Text {
  io.Error { path: "output was lost", reason: @reason }.unquoted()
}

pub fn flush() {
  if Stdout.flush() is :failed(reason) { fail Lost { reason } }
}
