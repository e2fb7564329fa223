// Marks syllables and stress in words, for languages whose spelling follows their sound.

pub module

import ./src/description
import ./src/language
import ./src/marks
import ./src/passages
import ./src/problems
import ./src/scans
import ./src/singing
import ./src/words

pub type Ordinal = description.Ordinal

// Describing a language.
pub type Description = description.Description
pub type Weight = description.Weight
pub type Place = description.Place
pub type StressRule = description.StressRule
pub type DescriptionError = description.DescriptionError
pub type Mistake = description.Mistake
pub type Language = language.Language

// What comes back.
pub type Word = words.Word
pub type Syllable = words.Syllable
pub type Piece = passages.Piece
pub type Undivided = problems.Undivided
pub type Problem = problems.Problem
pub type Reason = problems.Reason
pub type Line = scans.Line
pub type SungSyllable = singing.SungSyllable

// Showing it.
pub type Marks = marks.Marks
pub type ScanMarks = marks.ScanMarks
pub type Report = passages.Report
pub type MarkInText = marks.MarkInText
