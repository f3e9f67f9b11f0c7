// What grouping is told, and what it decides.
import ./documents { Document, Kept }

// The files that the editor has named, whatever their names would suggest.
pub data Choices { working: List<Text> = [], originals: List<Text> = [] }

pub fn Choices.all(self) -> List<Text> { @working + @originals }

pub fn Choices.has(self, file_name: Str) -> Bool {
  @working.has(file_name) or @originals.has(file_name)
}

pub data Chapter { kept: Kept, variants: List<Frozen<Document>> = [] }

// Why a file that's named like a variant isn't in any chapter.
pub type Doubt =
  | no_chapter
  | several(working: List<Text>)  // any of these could be its working chapter
  | unread(source: Text)          // it's named as a copy of a file that couldn't be read

pub data Unplaced { file_name: Text, doubt: Doubt }

// Only chapters that have variants are listed.
pub data Plan { chapters: List<Chapter>, unplaced: List<Unplaced> }
