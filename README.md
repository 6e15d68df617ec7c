# Photographs for a memorial booklet

This is an HTTP service that collects a family's photographs and fills a memorial booklet with them. An *organizer*, such as someone at the funeral home, lays out the booklet's picture frames. *Relatives* send pictures, each with its year and their branch of the family. The organizer marks the favorites, and the uploads that are *copies* of the same photograph.

The service then makes a *plan*, which fills the frames in life order and uses only copies that print well. It tells the organizer why a favorite was left out or a frame is empty, and tells relatives which better copies would help. Once the organizer approves the plan, the *printer* collects the chosen originals.

## Running it

Build the server and start it from the project's top folder:

    stet build
    tmp/main

It listens on 127.0.0.1:8080 and keeps its data in data/. `HOST`, `PORT` and `DATA` change those, and `HOSTS` lists the names that it answers to. Give it 1 GB of memory or more, since a file is held in memory while it arrives.

**Back data/ up before you upgrade.** The server opens the data of earlier versions, but they can't open it afterward.

**If you put it on the internet, keep `/join` to your staff,** at the proxy in front of it. Anyone who can reach that route may sign up, and one account can store 100 GiB of files and keep over 350 MB of captions and names in memory. So a few strangers could fill the disk or the memory, and stop every family's booklet. Have the proxy match the decoded path, since `/%6Aoin` is the same route. Relatives and printers use keys, and never need it.

## An example

This takes one picture from a relative to the printer. With the server running, paste it into a second terminal in the same folder. It needs curl 7.82 or later and Python 3. The picture, example/wedding.png, is a gray stand-in of 1800 by 1200 pixels. To run it a second time, choose a name other than "ann".

```sh
url=http://127.0.0.1:8080
field() { python3 -c "import json, sys; print(json.load(sys.stdin)['$1'])"; }
as() { key=$1; shift; curl -sS -H "Authorization: Bearer $key" "$@"; }

# The organizer starts a booklet, and makes a key for each guest.
ann=$(curl -sS $url/join --json '{"name": "ann", "password": "a long password"}' | field token)
booklet=$url/booklets/$(as $ann $url/booklets --json '{"title": "Rose Hill"}' | field id)
as $ann -X PUT $booklet/layout --json '{"standard": {"min_dpi": 300, "max_crop_percent": 20},
  "frames": [{"page": 1, "width_mm": 150, "height_mm": 100}, {"page": 2, "width_mm": 60, "height_mm": 80,
    "other_sizes": [{"width_mm": 60, "height_mm": 40}]}]}'
cousin=$(as $ann $booklet/guests --json '{"name": "Cy", "role": "relative"}' | field key)
printer=$(as $ann $booklet/guests --json '{"name": "Pat", "role": "printer"}' | field key)

# A relative sends a picture, and looks at what's still wanted.
upload=$(as $cousin "$booklet/uploads?year=1962&branch=Hill&caption=Wedding" --data-binary @example/wedding.png | field id)
as $ann -X PATCH $booklet/photographs/$upload --json '{"is_favorite": true}'
as $cousin $booklet/wanted

# The organizer approves the plan, and the printer collects it.
revision=$(as $ann $booklet/plan | field revision)
as $ann -X PUT $booklet/print-order --json "{\"revision\": $revision}"
as $printer $booklet/print-order
as $printer $booklet/uploads/$upload -o tmp/original.png
```

No better copy is wanted, since the picture prints well. The printer's order has it in frame 1, with frame 2 empty, and tmp/original.png is the file that was sent.

## Routes

Organizers have accounts, which they manage with `POST /join`, `POST /login`, `POST /logout` and `DELETE /me`. Relatives and printers are *guests*, who each get a key to one booklet. `POST /booklets` starts a booklet, and `GET /booklets` lists the caller's, which for a guest is the one that their key opens. The other routes are under `/booklets/ID`. The organizer may use them all, and frames are numbered from 1.

| Route | Also for | What it does |
|-|-|-|
| `DELETE` (the booklet itself) | | Deletes it, with its files and keys |
| `POST /guests`, `GET /guests`, `DELETE /guests/ID` | | Makes a guest's key, which is shown once; lists the guests; revokes a key |
| `PUT /layout` | | Sets the frames, in reading order, and the `standard`. Whatever is left out of that stays as it is, and a new booklet has 300 dpi and 20%. A frame's `width_mm` and `height_mm` are its main size, and it may have up to three `other_sizes`, in order of preference |
| `POST /uploads?year=&branch=` | relatives | Takes a JPEG, PNG or TIFF as the body. `caption`, `width` and `height` are optional |
| `GET /photographs` | relatives | Lists the photographs and their copies. Only the organizer's list has `is_set_aside` |
| `GET /uploads/ID` | relatives, printer | Sends the original. The printer gets only those in the order |
| `DELETE /uploads/ID` | | Deletes one copy |
| `PATCH /photographs/ID` | | Changes `is_favorite`, `is_set_aside`, `year`, `branch` or `caption`. The ID is that of any copy, and the first two go to every copy that it has then. A photograph that's set aside is kept, but goes in no frame and isn't asked for. A locked one has to be unlocked first |
| `PUT /uploads/ID/copy-of`, `DELETE` | | Marks it as the same picture as `{"upload": ID}`, or takes back its latest mark. With no mark of its own, it leaves alone |
| `PUT /locks/FRAME`, `DELETE` | | Locks `{"upload": ID}` in a frame, or unlocks it. Add `"ignores_date": true` for a cover. It keeps the `size` that's given, or else the first at which it prints well |
| `GET /plan` | | Shows each frame's picture, the size used, its resolution and crop, and all the `sizes` on offer, and explains each omitted favorite. A frame's `why_empty` is null if it's filled, and otherwise has a `reason` and an `explanation`. After an approval, it's the plan that was approved |
| `GET /wanted` | relatives | Lists the pictures whose larger copy would help, with their branch, sender and the size needed. `helps` is `include` if the copy would fill a frame or bring in a favorite, and `main_size` if it would let a placed picture take its frame's main size. While the booklet is at the printer, the list is empty and `is_sent_to_print` is true |
| `PUT /print-order`, `DELETE` | | Approves the plan of `{"revision": N}` and closes the booklet, or opens it again |
| `GET /print-order` | printer | Lists each frame's approved size and its original, with its address, checksum and crop |

A crop is in pixels of the upright picture, so the printer first applies the file's Exif `orientation`. A refusal looks like `{"error": "locked", "message": "Frame 2 is locked. Unlock it first."}`. NOTES.md has the finer rules and the limits.

## How the pictures are chosen

The plan fills as many frames as it can, then has as many favorites, and then as many main sizes. A filled frame comes first because one recent favorite that only fits the first frame would otherwise leave the rest of the booklet empty. The organizer can still lock that favorite in. After those three, branches take turns, counting their locked pictures. No unlocked picture keeps a frame that a branch with at least two fewer could fill as well, with the rest staying put. A fairer share that needs several pictures to move may be missed.

**Decades come last.** Of the pictures whose branch is due a turn, the next is from the decade that has had the fewest turns in the whole booklet. If several have, it's the one farthest from any decade that has had more, and then the earliest. So 1930 to 2010 go 1930, 2010, 1970, 1950, 1990 and so on.

**That rule has a limit.** If all branches have sent the same decades, every picture suits every frame's main size, and nothing is locked or a favorite, then no decade gets a second frame while another has none, and two frames or more include the first and last decades. Otherwise a decade may be missed, since turns are given one at a time, without looking ahead, and a picture uses its decade's turn even if it then finds no frame. To be sure of a decade, lock one of its pictures.

## What it can't do

**Look at the pictures before you approve a plan,** since the service reads a file's header and never its pixels.
- It can't tell that two files show the same picture. Each upload is a separate photograph until the organizer marks it as a copy, even if it answers a request for a better one. Until then both can be printed, and setting one aside doesn't keep the other out.
- It can't tell a small picture that someone has enlarged from a good scan, or notice damage inside a file.
- It takes only JPEG, PNG and TIFF, so a phone's HEIC has to be exported first. A TIFF that starts with a thumbnail, as many cameras' raw files do, is taken at the thumbnail's size, and one whose pixels aren't square is measured as if they were. A JPEG with stray bytes in its header is refused as damaged.

**Some mistakes aren't put right for you.**
- A password can't be changed or reset, and `/logout` ends only the caller's session. An organizer who forgets theirs is shut out, and someone who has learned it can't be.
- Withdrawing an order doesn't tell the printer, who may have collected it already. Tell them yourself.
- Sending a file again doesn't mend an original that was damaged on the server's disk. Its download fails, but it stays in the plan. The organizer has to withdraw any order and delete the upload before it's sent again.
- Sending a file again doesn't correct its year, branch or caption either. Only the organizer can do that.
- Two spellings of a branch, such as O'Neil with a straight and a curly apostrophe, count as two branches until the organizer corrects one.

**Relatives and the printer may learn more than you expect.** Originals are kept as they were sent, with any record of where they were taken. A relative is never told that a photograph is set aside, but may guess it when the requests change.

**The size that's asked for is the least that would help,** so send the largest copy that you have, or you may be asked again for a larger one. Go by the size in `wanted`, since the one in an omitted favorite's explanation may be for a frame that's taken.

## What's proved, checked and tested

**Proved about pictures and replies.** These proofs cover the functions that the routes call, and stop at a reply's fields. That each route passes on the right caller, booklet and request, saves the change and writes the JSON is only tested.
- A picture that's accepted for one of a frame's sizes has the required resolution there after cropping, and loses no more than the allowed share. Its crop is inside it, and has that size's proportions to within a pixel. That every such picture is accepted is only tested.
- In the plan that the organizer is sent, every favorite is either in a frame or listed with a reason and an explanation, and a frame has a `why_empty`, with both of those, just if it's empty. That each reason and explanation is the right one is only tested.
- An approval saves a plan's uploads, sizes and crops unchanged, and the organizer's plan shows those until it's withdrawn. That this is the plan that the organizer looked at, and that approving an out-of-date one is refused, are only tested.
- The printer's order has the booklet's standard, and each frame's number, page and saved upload, size and crop, with that original's checksum, pixel size and orientation. A frame with no saved size, such as an empty one, has its main size. That each address in the order downloads the right file is only tested.
- Each size that's worked out for a better copy can be uploaded, and would print well at a size that one of the booklet's frames offers. That `wanted` lists those requests, with those sizes, is only tested.
- Nobody is asked for a copy while the booklet is at the printer.
- Only a layout changes the print standard, and each part of it either stays or becomes what the layout gave. That a part which is given does change is only tested.
- Marking a copy puts both uploads in one photograph, and saves the mark unless they were already together. Only a separation or a deletion parts copies. Marking and separating never lose an upload.
- Marking and separating change no copy's `is_favorite` or `is_set_aside`, and every change to an album keeps each photograph a favorite, or set aside, just if one of its copies has true. The values that a `PATCH`, a deletion or an upgrade gives to the copies are only tested.
- Taking back a mark leaves every other mark standing, with its two uploads together. When a copy is deleted, or is separated without a mark of its own, the other copies stay together and keep the marks between them. That a separation parts anything, and what becomes of that copy's marks, are only tested.
- Setting a photograph aside loses no upload, and parts no copies. The rest is only tested: that the request does set it aside and keeps its details, that no other photograph is set aside by mistake, and that it stays aside when it's edited, or a copy is deleted or sent again.
- The list of photographs has `is_set_aside` for each one if the organizer asks, and for none if anyone else does. That its value is right is only tested.

**Proved about saved data, for every route.** These assume that the store saves what it's given. A server that refused every change would keep them too, so the tests show that each route works.
- A lock keeps its upload, its size, and its frame's number and page, until the organizer unlocks that frame or deletes the booklet. Unlocking changes no photograph, frame or other lock.
- Each upload is in just one photograph, and has a stored original of the same recorded pixel size. A deleted upload leaves no original on record, and a deleted booklet no guest. That the recorded size is the file's, and that a deleted file is erased from the disk, are only tested.
- Only its organizer changes a booklet or its guests, though a relative may add photographs. No original is altered, and only the organizer deletes one.
- Each change to a booklet's photographs, layout or locks gives it a new revision. None of those changes while its order stands. That an edit is then refused, and doesn't cancel the order, is only tested.
- One change erases one booklet at most, so deleting an account is done in short steps. That it finishes is only tested.

The rule about uploads and originals is proved from an empty store onward, and never checked at run time. The others are also checked as each change is saved, apart from which request removed a lock.

**Proved about who sees what.** Routes can read a booklet, its guests and its originals only through the lookups in src/access.stet, and these proofs are about those. Signing in is only tested, including that a key ends with its organizer's account. So is that each route asks for the right permission, and shows no more of the booklet than that allows.
- The organizer has every permission. A relative may only see the title, browse and send pictures, and the printer may only see the title and collect the order. Nobody else has any permission, or has the booklet in their list.
- Only the organizer gets the guest list. An original goes only to the organizer, a relative, or a printer whose order has it.
- Someone who wasn't invited gets the same answer when they ask for a booklet, an original or a guest list, whatever it holds and whether or not it exists. That says nothing of how long the answer takes, or of requests that change something.

**Checked on every call**
- Each plan is checked before it's shown or approved, and again as its order is saved. One that failed would get a 500. It's proved that the organizer is only shown a plan that passes, and that in such a plan:
  - each picture is at a size that its frame offers, and is sharp and within the crop limit there;
  - no photograph appears twice, and none is set aside;
  - each locked picture is in its frame, at its size;
  - the pictures are in date order, apart from locks that ignore the date.
- No request in `wanted` is for a photograph that's set aside. It's proved that the checks let none through. If one failed, the caller would get a 500.
- Each change is checked before it's saved: locked pictures still keep the rules, at sizes that their frames offer, none of them is set aside, and the limits on guests and booklets hold. That this check of the locks is right is only tested.

**Only tested**
- The plan fills as many frames as possible, then has as many favorites as possible, and then has as few frames as possible at another size than their main one. That's compared with trying every plan, on small random albums of any standard and frame sizes. Of the search, it's only proved that its weights rank plans that way, up to the limits.
- No unlocked picture keeps a frame that a branch with at least two fewer could fill as well. Every such replacement is tried on crowded random albums.
- An unlocked photograph, or a lock that names no size, takes the first size at which it prints well. A new layout is taken if it still offers each locked size.
- Each copy that's asked for to `include` would help, and no other would, nor a smaller one of the same proportions. That's compared with planning again. The requests for a `main_size`, their order, and that no photograph is asked for twice are checked on the same random albums.
- The frames and the requests are the same as if the photographs that are set aside had never been sent. That's compared with deleting them from the same random albums.
- The printer's whole order, and each file, match the plan that the organizer saw, for random albums that are built through the routes.
- Uploads are copies just if the standing marks link them. That's compared with a plain list of marks, over random marks, separations and deletions, including of copies that were joined before marks were saved.
- A mark that's taken back at once leaves the photographs as they were, and in their order. That's tried for every pair of uploads after such random steps, and the plan and the requests are compared on random albums. Each side's details are checked after any other separation too.
- The turns that branches and decades take. The spread of the decades is tested on random albums within the limit above.
- Reading a picture's size from its file, refusing a file that's cut short, and the rest of what each reply says.
- Each of a booklet's routes is tried as every role, another family, a revoked key and a stranger. A new route fails the tests until it's listed.
- No reply tells another family that a picture was sent, or the printer what's in a picture that isn't in the order. A guest isn't told who else was invited, though relatives see the name of each picture's sender. No reply tells a relative that a photograph was set aside, unless that changes `wanted`.
- Uploads and approvals survive crashes and races, a photograph isn't both set aside and locked or approved in a race, and deleted files are erased. test/largest.stet runs the largest booklet, file and chain of marks through the built server, and checks that with four sizes in each frame, the plan and `wanted` each answer within five seconds, before and after the placed pictures are set aside, and when a lock empties the frames. slow/longest_texts.sh does so with the longest captions, and slow/year_spreads.sh with 1, 40 and 401 different years. Those two aren't part of the gate.
- No lookup copies an album, which would make deleting a large booklet too slow.
