// Looks up a file's mode, owners and identity.
import file_details
import io
import unix { Metadata }

// Follows links, and fails if nothing is there.
pub fn metadata_at(path: Path) -> Metadata {
  file_details.metadata(path, follow: true) else fail io.error(path, :missing)
}

pub data Owners { user: Int, group: Int }

pub fn Owners.of(metadata: Metadata) -> Owners {
  Owners { user: metadata.user, group: metadata.group }
}
