// Lets `serve` notice that another store, or an older copy, has taken its folder.
import io
import ./manifests { Manifest }
import ./refusals { Refusal }

// A store as a long-running command last saw it. While its folder is open, no new one can be
// mistaken for that.
pub data Sighting { folder: io.Folder, manifest: Manifest }

pub fn Sighting.refuse_other(self, folder: io.Folder, manifest: Manifest) {
  claim if succeeds { manifest.key == @manifest.key }

  is_in_place =
    folder.stat() is some(now) and @folder.stat() is some(then) and then.is_same_file(now)
  if not is_in_place or not manifest.can_follow(@manifest) { fail Refusal.store_replaced }
}
