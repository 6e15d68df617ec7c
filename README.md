# Photographs for a memorial booklet

An HTTP drop box for a family's photographs. It fills a booklet's frames with them in life order, using only copies that print well. It tells the organizer why a favorite was left out, tells relatives which better copies would help, and gives the printer the chosen originals.

## Running it

    stet build
    tmp/main

It listens on 127.0.0.1:8080 and keeps its data in data/. `HOST`, `PORT` and `DATA` change those, and `HOSTS` lists the names that it answers to. Give it 1 GB of memory or more, since a file is held in memory while it arrives.

**If you put it on the internet, keep `/join` to your staff,** at the proxy in front of it. Anyone who can reach that route may sign up, and one account can store 100 GiB of files and keep over 350 MB of captions and names in memory. So a few strangers could fill the disk or the memory, and stop every family's booklet. Have the proxy match the decoded path, since `/%6Aoin` is the same route. Relatives and printers use keys, and never need it.

This takes one picture, wedding.jpg, from a relative to the printer:

```sh
url=http://127.0.0.1:8080
field() { python3 -c "import json, sys; print(json.load(sys.stdin)['$1'])"; }
as() { key=$1; shift; curl -sS -H "Authorization: Bearer $key" "$@"; }

# The organizer starts a booklet, and makes a key for each guest.
ann=$(curl -sS $url/join --json '{"name": "ann", "password": "a long password"}' | field token)
booklet=$url/booklets/$(as $ann $url/booklets --json '{"title": "Rose Hill"}' | field id)
as $ann -X PUT $booklet/layout --json '{"standard": {"min_dpi": 300, "max_crop_percent": 20},
  "frames": [{"page": 1, "width_mm": 150, "height_mm": 100}, {"page": 2, "width_mm": 60, "height_mm": 80,
    "other_sizes": [{"width_mm": 60, "height_mm": 40}]}]}'
cousin=$(as $ann $booklet/guests --json '{"name": "Cy", "role": "relative"}' | field key)
printer=$(as $ann $booklet/guests --json '{"name": "Pat", "role": "printer"}' | field key)

# A relative sends a picture, and looks at what's still wanted.
upload=$(as $cousin "$booklet/uploads?year=1962&branch=Hill&caption=Wedding" --data-binary @wedding.jpg | field id)
as $ann -X PATCH $booklet/photographs/$upload --json '{"is_favorite": true}'
as $cousin $booklet/wanted

# The organizer approves the plan, and the printer collects it.
revision=$(as $ann $booklet/plan | field revision)
as $ann -X PUT $booklet/print-order --json "{\"revision\": $revision}"
as $printer $booklet/print-order
as $printer $booklet/uploads/$upload -o original.jpg
```

## Routes

Organizers have accounts: `POST /join`, `POST /login`, `POST /logout` and `DELETE /me`. `POST /booklets` starts a booklet, and `GET /booklets` lists the caller's, which for a guest is the one that their key opens. The rest are under `/booklets/ID`. The organizer may use them all, and frames are numbered from 1.

| Route | Also for | What it does |
|-|-|-|
| `DELETE` (the booklet itself) | | Deletes it, with its files and keys |
| `POST /guests`, `GET /guests`, `DELETE /guests/ID` | | Makes a guest's key, which is shown once; lists the guests; revokes a key |
| `PUT /layout` | | Sets the frames, in reading order, and the standard, which is 300 dpi and 20% if it's left out. A frame's `width_mm` and `height_mm` are its main size, and it may have up to three `other_sizes`, in order of preference |
| `POST /uploads?year=&branch=` | relatives | Takes a JPEG, PNG or TIFF as the body. `caption`, `width` and `height` are optional |
| `GET /photographs` | relatives | Lists the photographs and their copies. Only the organizer's list has `is_set_aside` |
| `GET /uploads/ID` | relatives, printer | Sends the original. The printer gets only those in the order |
| `DELETE /uploads/ID` | | Deletes one copy |
| `PATCH /photographs/ID` | | Changes `is_favorite`, `is_set_aside`, `year`, `branch` or `caption`. The ID is that of any copy. A photograph that's set aside is kept, but goes in no frame and isn't asked for. A locked one has to be unlocked first |
| `PUT /uploads/ID/copy-of`, `DELETE` | | Marks it as the same picture as `{"upload": ID}`, or takes back its latest mark. With no mark of its own, it leaves alone |
| `PUT /locks/FRAME`, `DELETE` | | Locks `{"upload": ID}` in a frame, or unlocks it. Add `"ignores_date": true` for a cover. It keeps the `size` that's given, or else the first at which it prints well |
| `GET /plan` | | Shows each frame's picture, the size used, its resolution and crop, and all the `sizes` on offer, and explains each omitted favorite. After an approval, it's the plan that was approved |
| `GET /wanted` | relatives | Lists the pictures whose larger copy would help, with their branch, sender and the size needed. `helps` is `include` if the copy would fill a frame or bring in a favorite, and `main_size` if it would let a placed picture take its frame's main size. While the booklet is at the printer, the list is empty and `is_sent_to_print` is true |
| `PUT /print-order`, `DELETE` | | Approves the plan of `{"revision": N}` and closes the booklet, or opens it again |
| `GET /print-order` | printer | Lists each frame's approved size and its original, with its address, checksum and crop |

A crop is in pixels of the upright picture, so the printer first applies the file's Exif `orientation`. A refusal looks like `{"error": "locked", "message": "Frame 2 is locked. Unlock it first."}`. NOTES.md has the finer rules and the limits.

## What's proved, checked and tested

**Proved about pictures and replies.** These proofs stop at a reply's fields. Writing those as JSON, and passing in the right caller and booklet, are only tested.
- A picture that's accepted for one of a frame's sizes has the required resolution there after cropping, and loses no more than the allowed share. Its crop is inside it, and has that size's proportions to within a pixel. That every such picture is accepted is only tested.
- In the plan that the organizer is sent, every favorite is either in a frame or listed with a reason and an explanation. That the reason is the right one is only tested.
- The order that the printer is sent has the booklet's standard and each frame's number and page. It has the upload, size and crop that were saved for each frame, with that original's checksum, pixel size and orientation. An empty frame has its main size, as does each in an order that was saved before frames had others. An approval saves just the plan that it's given, and only at the revision that it names. From then on, the organizer's plan shows those same uploads, sizes and crops.
- Each size in the list of better copies can be uploaded, and meets the booklet's own standard at a size that one of its frames offers. The reply's list is empty while the booklet is at the printer. That it otherwise has each of those requests is only tested.
- Marking a copy puts both uploads in one photograph. If they weren't already, the mark is saved. Only a separation or a deletion parts copies. Marking and separating never lose an upload or a favorite.
- Setting a photograph aside loses no upload, and parts no copies. Marking and separating never bring back a copy that's set aside. That they set aside no others than they should, and that it stays set aside when one of its copies is deleted or sent again, are only tested.
- The list of photographs has `is_set_aside` for each one if the organizer asks, and for none if anyone else does. That its value is right is only tested.
- Taking back an upload's latest saved mark leaves every other mark saved, with both of its uploads in one photograph. When a copy is deleted or leaves alone, the rest stay together, and the marks that don't name it still stand. That a separation parts anything, and what becomes of the marks that name such a copy, are only tested.

**Proved about saved data, for every route.** These take the store's word for how it keeps rows. A server that refused every change would keep them too, so the tests show that each route works.
- While a booklet exists, a lock keeps its upload, its size, and its frame's number and page, unless the organizer removes it and changes nothing else in the album. Only the route for unlocking calls `Album.unlock`, and only for the frame that it names.
- Each upload in an album has a stored original of the same recorded pixel size, and is in just one photograph. No original outlasts its upload, and no guest outlasts their booklet. That the recorded size is the file's is only tested.
- Only its organizer changes a booklet or its guests, though a relative may add photographs. No original is altered, and only the organizer deletes one.
- Each change to an album has a new revision, and a booklet doesn't change while it's at the printer.
- One change erases one booklet at most, so deleting an account is done in short steps. That it finishes is only tested.

The second of those is proved from an empty store onward, and never checked at run time. The others, apart from who calls `Album.unlock`, are also checked as each change is saved.

**Proved about who sees what.** These are about the lookups in src/access.stet, which are a handler's only way to the tables. Signing in is only tested, including that a key ends with its organizer's account, and so is that each route asks for the right purpose.
- The organizer may look a booklet up for any purpose, a relative only to see its title, browse or contribute, and the printer only to see its title or collect. Nobody else may, and nobody else has it in their list of booklets.
- Only the organizer gets the guest list. An original goes only to the organizer, a relative, or a printer whose order has it.
- Someone who wasn't invited to a booklet gets the same answers and refusals when they look up a booklet, an original or a guest list, whatever that booklet and its originals hold, and whether or not they exist. That says nothing of timing or of writes.

**Checked on every call**
- Each plan is checked before it's shown or approved, and an order is checked again as it's saved. It's proved that one that passes has each picture at a size that its frame offers, sharp and within the crop limit at that size, has no photograph twice and none that's set aside, keeps every lock at its size, and is in date order apart from locks that ignore the date. It's also proved that the organizer is shown the frames, uploads, sizes, crops and locks of such a plan. A plan that failed would get a 500.
- No request in `wanted` is for a photograph that's set aside. That's proved from the check of the plan, and a check of each request to `include`, which would get a 500 if it failed.
- Each change is checked before it's saved: locked pictures still keep the rules, at sizes that their frames offer, none of them is set aside, and the limits on guests and booklets hold. That this check of the locks is right is only tested.

**Only tested**
- The plan fills as many frames as possible, then has as many favorites as possible, and then has as few frames as possible at another size than their main one. That's compared with trying every plan, on small random albums of any standard and frame sizes. Of the search, it's only proved that its weights rank plans that way, up to the limits.
- An unlocked photograph, or a lock that names no size, takes the first size at which it prints well. A new layout is taken if it still offers each locked size.
- Each copy that's asked for to `include` would help, and no other would, nor a smaller one of the same proportions. That's compared with planning again. The requests for a `main_size`, their order, and that no photograph is asked for twice are checked on the same random albums.
- The frames and the requests are the same as if the photographs that are set aside had never been sent. That's compared with deleting them from the same random albums.
- The printer's whole order, and each file, match the plan that the organizer saw, for random albums that are built through the routes.
- Uploads are copies just if the standing marks link them. That's compared with a plain list of marks, over random marks, separations and deletions, including of copies that were joined before marks were saved.
- A mark that's taken back at once leaves each photograph with the copies, year, branch and caption that it had. That's tried for every pair of uploads after such random steps. Each side's details are checked after any other separation too.
- The turns that branches and decades take, reading a picture's size from its file, refusing a file that's cut short, and the rest of what each reply says.
- Each of a booklet's routes is tried as every role, another family, a revoked key and a stranger. A new route fails the tests until it's listed.
- No reply tells another family that a picture was sent, or the printer what's in a picture that isn't in the order. A guest isn't told who else was invited, though relatives see the name of each picture's sender. No reply tells a relative that a photograph was set aside, unless that changes `wanted`.
- Uploads and approvals survive crashes and races, a photograph isn't both set aside and locked or approved in a race, and deleted files are erased. test/largest.stet runs the largest booklet, file and chain of marks through the built server, and checks that with four sizes in each frame, the plan and `wanted` each answer within five seconds, before and after the placed pictures are set aside. slow/longest_texts.sh does so with the longest captions, and slow/year_spreads.sh with 1, 40 and 401 different years. Those two aren't part of the gate.
- No lookup copies an album, which would make deleting a large booklet too slow.
