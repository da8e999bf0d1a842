// Every change to a store is made here, by one writer at a time.
import io
import ./chains { Entry }
import ./logs
import ./manifests { Manifest }

// A change in progress. Nobody else sees any of it until `manifest` is committed.
pub type Writer { folder: Path, manifest: Manifest }

// Waits for other writers, and then makes all of a change or none of it.
pub fn change<E>(folder: Path, work: fn(edit Writer) fails E) {
  _lock = io.lock("{folder}/") catch io.Error { reason: :missing, .. } { fail manifests.NoStore {} }
  var writer = Writer { folder, manifest: manifests.load(folder) }
  work(edit writer)
  manifests.commit(folder, writer.manifest)
}

pub fn Writer.write(edit self, entries: [Entry]) {
  @manifest.log = logs.append(@folder, @manifest.log, logs.encode(entries))
}
