# Notes

## Open questions
- **Should a gap hold back the cards beside it?** The spec says when a card is *not* safe to erase,
  and that missing pictures are to be found before cards are erased. A listing that skipped a folder
  looks just like a missing card, so the cards on either side of a suspected missing card aren't
  safe until the lead has settled that gap, even if all of their files are stored.
- **When may pictures be deleted?** The spec doesn't say, and the service may have the only copy. So
  nothing deletes a file, a wedding or an account, and the disk only fills.
- **How large is a missing card?** The spec gives no numbers. The ones in README.md are guesses.

## Rules that must always hold
1. Nobody is told to erase a card unless every file on its listing is stored, with the listed length
   and checksum.
2. A picture that has been stored is never lost or replaced, even by another with the same name.
3. An ordinary counter rollover is never reported as a gap.
4. Frames that a camera's counter skipped are reported, and the cards beside a suspected missing
   card wait for the lead.
5. A mirrored card doesn't count its frames twice, or make a gap.
6. Only a wedding's crew can see or change anything of it, and only its lead can review a gap.
