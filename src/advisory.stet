// What an advisory says, whether it's a draft or published.
import json { Json }
import ./catalog { BuildId }

pub type Title = Text
  where not it.is_blank() and it.size <= 300, "must be 1 to 300 bytes, and not blank"

pub type Description = Text where it.size <= 20_000, "must be at most 20,000 bytes"

// From least to most severe.
pub type Severity = low | medium | high | critical
pub Severity is Json

pub fn Severity.is_at_least(self, other: Severity) -> Bool { Int(self) >= Int(other) }

pub data Advisory {
  title: Title,
  description: Description,
  severity: Severity,
  introduced: List<BuildId>,  // The builds where the flaw entered.
  fixed: List<BuildId>,       // The builds that are free of it, whatever their sources have.
  is_retracted: Bool,         // It turned out not to be a flaw, so it applies to no build.
}

pub fn Advisory.named_builds(self) -> List<BuildId> { @introduced + @fixed }
