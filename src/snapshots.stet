// Reading. A reader takes no lock, because the bytes that a manifest names never change.
import ./chains { Entry }
import ./logs
import ./manifests
import ./values { Value }

// The store as it was at one moment.
pub type Snapshot { log: List<Entry> }

pub fn Snapshot.open(folder: Path) -> Snapshot {
  manifest = manifests.load(folder)
  Snapshot { log: logs.read(folder, manifest.log) }
}

pub fn Snapshot.get(self, key: Str) -> Value? {
  chains.fold(@log.filter(entry => entry.key == key).map(entry => entry.chain)).into_value()
}
