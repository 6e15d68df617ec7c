# Notes

## Open questions
None.

## Rules that must always hold
1. Every picture prints well. It's at a size that its frame offers, has the booklet's print resolution at that size, and loses no more than the allowed share to cropping.
2. No photograph appears twice, however many copies of it were sent.
3. The pictures run in life order, apart from any that the organizer has locked regardless of date.
4. A picture that the organizer has locked stays in its frame, and keeps its size.
5. No favorite is left out without an explanation.
6. The printer gets exactly the originals and sizes that the organizer approved.
7. Nobody who wasn't invited sees a family's pictures.
8. Taking back one mark never parts copies that the organizer's other marks link. If it's taken back at once, the photographs, the plan and `wanted` are as they were, apart from the revision.
9. Nobody is asked for a copy while the booklet is at the printer.
10. A photograph that's set aside is never printed or asked for, and nothing of it is deleted.
11. No picture keeps its frame when a branch with at least two fewer frames has an unused one that would do as well there, unless the organizer locked it.
12. The print standard changes only when the organizer gives a new one.

## Other rules

### Uploads
- The pixel size is read from the file, since forwarding shrinks pictures unnoticed. A size that's also given has to match.
- A file that's cut short is refused, unless all it lost follows its main picture, as a phone's video or a TIFF's second page does.
- A file that the booklet already has isn't added again. It gets 200 and the first upload's id, and its year, branch and caption are ignored. If its photograph is set aside, it stays so.
- If a key is revoked while its file is arriving, the file isn't added. The upload gets 401, or 504 if it's slow enough to be cut off. A download that has begun may finish.

### Copies
- Marking a copy joins its whole photograph to the other, whose year, branch and caption apply. Marking two that are already copies changes nothing, and isn't a mark.
- Each request to separate an upload takes back one mark, the latest standing one that was made on it. So a repeat takes back a second mark.
- When a copy is deleted or leaves alone, the rest stay together, and the copy that it was first linked with takes its place. A mark between those two ends, and other marks that named it name that copy instead. Its own marks can no longer be taken back.
- When copies are separated, the side with the first copy keeps the photograph's details. The other side gets back the year, branch, caption and place in the order of arrival that it had when its own first copy was last the first of a photograph, with the organizer's corrections.
- Each copy has its own `is_favorite` and `is_set_aside`, and a photograph has true just if one of its copies does. A `PATCH` gives a value to each copy, even if the photograph already has it. Marking and separating change no copy's values. Deleting a copy that has true gives true to the remaining copies.
- Earlier versions saved less. Copies that were joined before marks were saved have no mark, count as linked with their first copy, and get back the details that they were sent with. A side that was joined before places were saved comes last. In a photograph that was saved before copies had values, each has the photograph's.

### Frames and the plan
- A frame's other sizes have the main size's limits, and needn't fit inside it. More than three, or the same size twice, gets 400.
- A picture fills its frame, is cropped equally from two opposite sides, and is never turned to fit. The allowed share is of its area.
- An unlocked photograph takes its frame's first size, main and then the others, at which any of its copies prints well. The sharpest such copy is used. An empty frame shows its main size.
- Pictures of the same year go in whichever order fits.
- In counting main sizes, all of a frame's other sizes are alike.
- Favorites have their turns first, and pictures that can't take any frame's main size have theirs after those that can. If all else is equal, the photograph that arrived first goes first. Branch names are compared without case or surrounding spaces.
- For rule 11, an unused photograph does as well if it could take the frame with the rest staying put, at no cost in favorites or main sizes.
- An omitted favorite's reason takes every size into account, and is the first of these that applies: `set_aside`, `no_frames`, `wrong_shape`, `too_small`, `frames_locked`, `out_of_order` and `crowded_out`.
- An empty frame's reason goes by the unused photographs that aren't set aside and would print well at one of its sizes. It's `nothing_fits` if there are none, `locked_dates` if one of them would be out of date order there with a lock, and otherwise `out_of_order`. The explanation for `locked_dates` names every such locked frame, and not just the nearest. The printer's order has no reasons.

### Locks
- A lock is on one copy, which stays even if a sharper one arrives. It may ignore the date, and no other rule.
- A lock's `size` has to be one that its frame offers, or it gets 409 `size_not_offered`. If it gives none, and the copy prints well at none, it gets 409 `too_small` if any size has the copy's shape, and otherwise `cropped_too_much`. The plan shows the `size` if the lock was given one, or once its frame has offered more than one.
- A change that would disturb a lock, or make it break a rule, gets 409. That includes locking its frame with another picture or size, which gets `locked`. Repeating a lock, with its size or with none, changes nothing. A new layout may add, drop and reorder a locked frame's sizes, the main one included, but gets `locked` unless that frame keeps its number and page, and still offers the locked size.

### Setting aside
- While a photograph is set aside, the frames and the requests are what they'd be if none of its copies had been sent, even if that leaves a frame empty. It still counts toward the limits on uploads and files, and if it's a favorite, the plan explains its omission.
- Setting a locked photograph aside gets 409 `locked`, whichever copy is named, and so does a mark that would join it with one that's set aside. Locking one that's set aside gets 409 `set_aside`.

### Better copies
- A copy is wanted to `include` if it alone would fill one more frame or bring in one more favorite, at any size. Two requests may be for the same frame. A booklet that has 2,000 uploads still asks, though the organizer has to delete one before it takes another.
- Requests for a `main_size` are for unlocked pictures, and come last, in the order of their frames. A photograph has one request at most, which is to `include` if it could have both.
- The size that's asked for is the least that would help, in the picture's proportions. Those are rounded to a pixel, unless the crop limit needs them exact. A copy that would be too large to upload isn't asked for, so its photograph may be wanted for a `main_size` instead.

### Orders, accounts and limits
- An approval gets 409 if the album has changed since its revision. It may have empty frames. Until it's withdrawn, uploads and edits get 409, though the booklet can still be deleted.
- Deleting an account ends its guests' keys at once. Its booklets are erased afterward.
- A booklet has at most 100 frames, 2,000 uploads and 500 guests. An organizer has at most 1,000 booklets, and 100 GiB and 100,000 files among them.
- A file has at most 100 MiB and 100,000 pixels a side, and a year is from 1800 to 2200. If too many large files arrive at once, some get 503 and can be sent again.
