# Notes

## Open questions
None.

## Rules that must always hold
1. No picture is printed blurry: none is placed below the booklet's print resolution.
2. No picture loses more than the allowed share to cropping.
3. No photograph appears twice, however many copies of it were sent.
4. The pictures run in life order, apart from any that the organizer has locked regardless of date.
5. A picture that the organizer has locked stays in its frame, and keeps its size.
6. No favorite is left out without an explanation.
7. The printer gets exactly the originals and sizes that the organizer approved, and nobody who wasn't invited sees a family's pictures.
8. Taking back one mark never parts copies that the organizer's other marks link.
9. A mark that's taken back at once leaves the photographs, the plan and `wanted` as they were, apart from the revision.
10. Nobody is asked for a copy while the booklet is at the printer.
11. A picture is only printed at a size that its frame offers, and rules 1 and 2 hold at that size.
12. A photograph that's set aside is never printed, and nobody is asked for a copy of it.
13. Setting a photograph aside deletes nothing.
14. No picture keeps its frame when a branch with at least two fewer frames has an unused one that would do as well there, unless the organizer locked it.
15. The print standard changes only when the organizer gives a new one.

## Other rules
- A frame has a main size, and up to three other sizes in order of preference. They have the main size's limits, and needn't fit inside it. More than three, or the same size twice, gets 400.
- A filled frame matters more than a favorite. Otherwise one recent favorite that only fits the first frame would leave the rest of the booklet empty. The plan explains the omission, and the organizer can lock the favorite in.
- The pixel size is read from the file, since forwarding shrinks pictures unnoticed. A size that's also given has to match. So only JPEG, PNG and TIFF are taken, and a phone's HEIC has to be exported first.
- A lock may ignore the date, as for a cover, and nothing else. Its picture may never be too small, cropped too much or used twice.
- Anyone who can reach the server may sign up as an organizer.
- A picture fills its frame, is cropped equally from two opposite sides, and is never turned to fit. The allowed share is of its area.
- Resolution counts pixels. A small picture that someone has enlarged can't be told from a good scan.
- A file that's cut short is refused, unless all it lost follows its main picture, as a phone's video or a TIFF's second page does. The pixels aren't decoded, so other damage goes unnoticed.
- Originals are kept as they were sent, with any record of where they were taken.
- Pictures of the same year go in whichever order fits.
- Among plans with as many filled frames and favorites, the fewest frames are at a size other than their main one. All other sizes count the same for that. Then branches take turns, and then the decades are spread as README.md says. Favorites have their turns first, and pictures that can't take any frame's main size have theirs after those that can. If all else is equal, the photograph that arrived first goes first. Branch names are compared without case or surrounding spaces.
- A branch's frames and turns include its locked pictures. For rule 14, an unused photograph does as well if it could take the frame with the rest staying put, at no cost in favorites or main sizes.
- In its frame, an unlocked photograph takes the first size, main and then the others, at which any of its copies prints well. The sharpest such copy is used. An empty frame shows its main size.
- A lock is on one copy, which stays even if a sharper one arrives. Without a `size`, it takes the first at which that copy prints well. If there's none, it gets 409 `too_small` if any size has the copy's shape, and otherwise `cropped_too_much`. A size that the frame doesn't offer gets 409 `size_not_offered`.
- Repeating a lock, with its size or with none, changes nothing. With another size, it gets 409 `locked`.
- A new layout may add, drop and reorder a locked frame's sizes, the main one included. It gets 409 `locked` unless that frame keeps its number and page, and still offers the locked size.
- The plan shows a lock's `size` if it was given one, or once its frame has offered more than one. Any other lock is at its frame's only size, and looks as it did before frames had several.
- A file that the booklet already has isn't added again. It gets 200 and the first upload's id, and its year, branch and caption are ignored. If its photograph is set aside, it stays so.
- Any other upload is a separate photograph until the organizer marks it as a copy, even if it answers a request for a better one, or is a new scan of one that's set aside.
- Marking a copy joins its whole photograph to the other, whose year, branch and caption apply. Marking two that are already copies changes nothing, and isn't a mark.
- Separating an upload takes back the latest standing mark that was made on it, and no other, so a second request takes back a second mark. An upload with no mark of its own leaves alone. Copies that were joined before marks were saved have none, and count as linked with their first copy.
- When a copy is deleted or leaves alone, the rest stay together, and the copy that it was first linked with takes its place. A mark between those two ends, and other marks that named it name that copy instead. Its own marks can no longer be taken back.
- When copies are separated, the side with the first copy keeps the photograph's details, and the other side gets back the year, branch and caption that its own first copy had just before it was joined, with the organizer's corrections. If that copy was joined more than once, what counts is the last time that it was its photograph's first copy. If it was joined before marks were saved, it gets those that it was sent with. It also gets back its place in the order of arrival, or comes last if it was joined before places were saved.
- Each copy has its own `is_favorite` and `is_set_aside`, and a photograph has true just if one of its copies does. A `PATCH` that gives either gives it to each copy that the photograph has then, even if the photograph already has that value. Marking and separating change no copy's values. Deleting a copy that has true gives true to the remaining copies. In a photograph that was saved before copies had values, each has the photograph's.
- While a photograph is set aside, the frames and the requests are what they'd be if none of its copies had been sent, even if that leaves a frame empty. It still counts toward the limits on uploads and files.
- A locked photograph can't be set aside until it's unlocked, because of rule 5. Trying gets 409 `locked`, whichever copy is named, and so does a mark that would join it with one that's set aside. Locking one that's set aside gets 409 `set_aside`.
- A favorite that's set aside is still a favorite, so the plan explains its omission, because of rule 6.
- A relative is never told that a photograph is set aside, though they may notice that the requests have changed.
- A change that would disturb a lock, or make it break a rule, gets 409. That includes locking another picture in the same frame.
- A larger copy is wanted, with `helps` `include`, if it alone would fill one more frame or bring in one more favorite, at any size. Two requests may be for the same frame. The size is the least that would help, in the picture's proportions. Those are rounded to a pixel, unless the crop limit needs them exact. A copy that would be too large to upload isn't asked for. A booklet that has 2,000 uploads still asks, though the organizer has to delete one before it takes another.
- Any other photograph that's placed, unlocked, at a size other than the main one is wanted with `helps` `main_size`, if a larger copy would print well at that frame's main size. These come last, in the order of their frames. A photograph has one request at most, and gets this one if the copy that it needs for `include` would be too large to upload.
- An omitted favorite's reason takes every size into account, and is the first of these that applies: `set_aside`, `no_frames`, `wrong_shape`, `too_small`, `frames_locked`, `out_of_order` and `crowded_out`.
- An empty frame's reason goes by the unused photographs that aren't set aside and would print well at one of its sizes. It's `nothing_fits` if there are none, `locked_dates` if one of them would be out of date order there with a lock, and otherwise `out_of_order`. The explanation for `locked_dates` names every such locked frame, and not just the nearest. The printer's order has no reasons.
- An approval gets 409 if the album has changed since its revision. It may have empty frames. Until it's withdrawn, uploads and edits get 409, though the booklet can still be deleted.
- If a key is revoked while its file is arriving, the file isn't added. The upload gets 401, or 504 if it's slow enough to be cut off. A download that has begun may finish.
- Deleting an account ends its guests' keys at once. Its booklets are erased afterward.
- A booklet has at most 100 frames, 2,000 uploads and 500 guests. An organizer has at most 1,000 booklets, and 100 GiB and 100,000 files among them.
- A file has at most 100 MiB and 100,000 pixels a side, and a year is from 1800 to 2200. If too many large files arrive at once, some get 503 and can be sent again.
