// The names that gzip, tar or an editor would give to a copy of a file or a folder.

const compressions: List<Text> = [".gz", ".bz2", ".xz", ".zst", ".lz4", ".br", ".Z", ".zip", ".7z"]
const archives: List<Text> = [".tar", ".tgz"] + compressions.map(ending => ".tar{ending}")
const spares: List<Text> = [".bak", ".old", ".orig", "~"]
pub const endings = compressions + archives + spares

pub fn of(paths: [Text]) -> Set<Text> {
  Set.of(paths.flat_map(path => endings.map(ending => path + ending)))
}
