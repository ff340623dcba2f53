// What the daemon and a check both work from.
import ./policy { Policy }

pub data Setup { watched: Path, tables: Path, policy: Policy }
