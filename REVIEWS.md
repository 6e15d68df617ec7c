# Reviews

## 2027-01-09, of a9c3993

One bug, in how branches take turns. I found nothing that breaks the 13 rules in NOTES.md, and no lost data or panic.

### What I tried
All of it went through the built server.
- About 2,900 random booklets, with uploads, marks, separations, deletions, locks, layouts and setting aside. Their 26,000 plans and `wanted` lists agreed with a separate search of every plan, on filled frames, favorites and main sizes. Orders and the printer's files matched the plan, and 24 restarts changed none.
- 380 booklet and layout pairs of 2,000 uploads and 100 frames of up to four sizes. The slowest plan took 0.9 s, and the slowest `wanted` 2.8 s. Also 2,000 favorites with the longest texts, with 20 requests for `wanted` at once.
- Each role and a stranger, odd queries and bodies, repeats, and a deleted account whose name was taken again.
- Setting aside, locking and approving at once, one file sent 16 times at once, and a kill during uploads.
- JPEGs and PNGs that were whole, cut short or followed by other data, each Exif orientation, eight files of 100 MiB at once in 1 GiB of memory, and uploads and downloads that took over a minute.

### Bug: a branch's unused pictures can shut its good ones out of the booklet
**Input.** At 300 dpi and 20%, there are four frames of 150 by 100 mm, each with the other size 45 by 30. Send these different pictures, all of 1950, in this order, and mark nothing:
1. Four of 600 by 400 pixels, from the branch Hill.
2. Four of 1800 by 1200, from Hill.
3. Four of 1800 by 1200, from Lee.

**Right answer.** Two frames have Hill's large pictures, and two have Lee's. That plan fills every frame at its main size, and NOTES.md says that among such plans "branches take turns". The program gives that plan itself if the four small pictures are sent last or set aside, or if the frames have no other size.

**What it did.** Lee has all four frames, and Hill has none. Nothing is wanted, and nothing warns the organizer. A mixture of scans and tiny forwarded pictures is the case that SPEC.md describes.

It also happens without other sizes. Lay out one frame of 100 by 150 and five of 150 by 100. Hill sends six pictures of 1200 by 1800 and then five of 1800 by 1200, and Lee sends five of 1800 by 1200. Each branch could have three frames, but Hill gets one and Lee five.

### For the owner to decide
I saw each of these. None goes against NOTES.md as I read it, but each could hurt a family.
1. **A booklet can stop in childhood.** Five branches each send one good picture from every decade from 1930 to 2010, oldest first. All ten frames get pictures of 1930 and 1940. Should the decades be spread over the whole booklet, and not just within each branch?
2. **A picture that's set aside can come back as another file.** Set a 600 by 400 picture aside while it's wanted. The relative's 1800 by 1200 scan then arrives, and goes straight into the frame. So does a copy that's deleted from a photograph that's set aside, and then sent again. Should a new upload wait for the organizer once anything is set aside?
3. **One picture can be printed twice until its copies are marked.** With frames of 150 by 100 and 50 by 33, a 600 by 400 copy and its 1800 by 1200 scan take one each. Should a relative be able to say which request an upload answers?
4. **A file that's damaged inside is placed.** A JPEG with all but its first 2,000 bytes and last two zeroed gets 201, and fills a frame. An enlarged picture can't be told from a scan either. Only a look at the pictures before approval catches these.
5. **A favorite's explanation can name a size that wouldn't get it in.** With a locked frame of 60 by 40 and a free one of 150 by 100, a 600 by 400 favorite "needs a copy of 709 by 473 pixels". That copy is still left out. `wanted` has the size that helps, 1773 by 1182.
6. **Locked pictures don't count as their branch's turns.** With two of Hill's locked in four frames, Hill gets three frames and Lee one.
7. **Taking a mark back can leave more changed than was meant.** A good picture that's marked by mistake with one that's set aside stays set aside after the mark is taken back, as the ticket asks. And a second `DELETE …/copy-of`, as when a reply is lost, takes back a second mark.
8. **A layout that leaves out `standard` resets it.** A booklet at 600 dpi and 5% goes back to 300 dpi and 20%, with a plain 204.
9. **A TIFF that starts with a thumbnail, as many camera raw files do, is taken at the thumbnail's size.** One that I made by hand, of 1800 by 1200, was saved as 180 by 120, and was also accepted with its second half cut off.
10. **Originals keep their Exif data,** so every relative, and the printer for those in the order, gets any record of where they were taken.
11. **A sender can guess that their picture was set aside,** when its request leaves `wanted` and no better copy has come.
12. **Anyone who can reach `/join` can sign up,** as README.md warns. I didn't try filling the disk.

## 2027-01-09, second review, of eef9213

I found no new bug. The code is the same as in the review above, and its bug is still there: Lee still gets all four frames.

### What I tried
I looked where that review didn't. All of it went through the built server, except that the full disk was simulated.
- **Upgrades.** 600 random booklets with marks, locks and orders were saved by a81982c, a2e125f, b998d91 or each in turn, and then opened by this version. Their plans, lists and orders were unchanged, and they could be edited and approved again. The only difference was the intended one, that nothing is wanted while a booklet is at the printer. Going back to b998d91 is refused, and leaves the data usable.
- **Following the advice,** in 700 random booklets. I answered 1,128 requests in `wanted`, with the size asked for and with a larger one, and each copy helped. All 1,405 reasons for an omitted favorite agreed with a separate check. Each `crowded_out` favorite could be locked in, and doing so cost what its explanation says.
- **Files from other encoders.** The 80 JPEGs and PNGs in Go's test data include progressive, CMYK and interlaced ones. The two PNGs that are cut short were refused, and the rest were taken. I had no files from cameras or scanners.
- **Transfers.** Chunked and abandoned uploads, six slow uploads of 90 MiB beside another family's requests, a booklet deleted during an upload and a download, and idempotency keys. The printer gets no other file by `HEAD`, `Range` or `If-None-Match`.
- **The disk.** Failing writes and a full disk get 507, and lose nothing that was acknowledged. A stored original that's cut short, altered, replaced or removed is never sent as if it were whole. A linked data folder works, and a second server on the same folder is refused. A journal that's cut short stops the server from starting, unless it had last been killed, when it starts without the lost changes.
- **The limits.** 100,000 files, 1,000 booklets and 500 guests, and then deleting that account while another family uploaded. In 46 hard pairs of booklet and layout, `wanted` took 1.9 s at most, and 40 requests at once were all answered within 15 s. I didn't try the 100 GiB quota.

### For the owner to decide
These follow on from the 12 above. I saw each of them. None goes against NOTES.md, but each could hurt a family.

13. **Sending a file again doesn't mend a damaged original.** Cut a stored file short on the disk, or remove it. Its download gets 503, but it stays in the plan, and the plan can be approved. A relative who sends the same file again gets 200, and the good copy is thrown away. The organizer has to withdraw the order and delete the upload first. Should the new file replace the damaged one?
14. **Taking a mark back at once can change what's printed.** With one frame, send W and then X, both good, and make X a favorite. Mark X as a copy of W, and take that back. Both are now favorites, W has the frame, and X is `crowded_out`. With no favorite, marking W as a copy of X and taking that back moves the frame from W to X. Should rule 9 cover favorites and the plan too?
15. **The organizer can't tell that the printer has already collected an order.** After the printer has downloaded the order and its files, withdrawing it gets a plain 204, and so does setting one of its pictures aside. The printer still has that picture, and isn't told. Should a withdrawal warn of that?
16. **A cover that's locked without `ignores_date` can empty the booklet.** Send ten good pictures from 1930 to 2002 for ten frames, and lock one of 2020 in the first. That gets 204, and the other nine frames are empty. Nothing is wanted, and unless one of the ten is a favorite, nothing says why. Should an empty frame have a reason?
17. **A relative can be sent to look twice.** For a frame of 150 by 100 with the other size 60 by 40, a 600 by 400 picture is wanted at 709 by 473. Once that copy is sent and marked, it's wanted at 1772 by 1182. This happened after 160 of the 1,044 `include` requests that I answered at the size asked for. Should a request also give the best size?
18. **A sender can't correct a year, and sending the file again looks as if it had.** Send a file as 1905, and then as 1950 with a caption. The second gets 200 with the same body as the first, and the picture stays in 1905. Should the reply show the details that were kept?
19. **Two spellings of a branch get two turns.** Phones often type a curly apostrophe. With four good pictures each from O'Neil, O’Neil and Lee, the O'Neils get four of six frames.
20. **Two unusual kinds of file are misjudged.** A TIFF of 1800 by 1200 pixels that says it's 600 dpi across and 300 down is a portrait, but it fills a frame of 150 by 100, where it would be stretched to twice its width. A whole JPEG with two stray bytes between its header's segments gets 422 `damaged`, though Go's decoder reads it.
21. **An organizer's password can't be changed or reset.** There's no route for either, and `/logout` ends only the caller's own session. So a forgotten password shuts the organizer out of every booklet, and someone who has learned it can't be shut out.
