# Photographs for a memorial booklet

An HTTP drop box for a family's photographs. It fills a booklet's frames with them in life order, using only copies that print well. It tells the organizer why a favorite was left out, tells relatives which better copies would help, and gives the printer the chosen originals.

## Running it

    stet build
    tmp/main

It listens on 127.0.0.1:8080 and keeps its data in data/. `HOST`, `PORT` and `DATA` change those, and `HOSTS` lists the names that it answers to. Give it 1 GB of memory or more, since a file is held in memory while it arrives.

This takes one picture, wedding.jpg, from a relative to the printer:

```sh
url=http://127.0.0.1:8080
field() { python3 -c "import json, sys; print(json.load(sys.stdin)['$1'])"; }
as() { key=$1; shift; curl -sS -H "Authorization: Bearer $key" "$@"; }

# The organizer starts a booklet, and makes a key for each guest.
ann=$(curl -sS $url/join --json '{"name": "ann", "password": "a long password"}' | field token)
booklet=$url/booklets/$(as $ann $url/booklets --json '{"title": "Rose Hill"}' | field id)
as $ann -X PUT $booklet/layout --json '{"standard": {"min_dpi": 300, "max_crop_percent": 20},
  "frames": [{"page": 1, "width_mm": 150, "height_mm": 100}, {"page": 2, "width_mm": 60, "height_mm": 80}]}'
cousin=$(as $ann $booklet/guests --json '{"name": "Cy", "role": "relative"}' | field key)
printer=$(as $ann $booklet/guests --json '{"name": "Pat", "role": "printer"}' | field key)

# A relative sends a picture, and looks at what's still wanted.
upload=$(as $cousin "$booklet/uploads?year=1962&branch=Hill&caption=Wedding" --data-binary @wedding.jpg | field id)
as $ann -X PATCH $booklet/photographs/$upload --json '{"is_favorite": true}'
as $cousin $booklet/wanted

# The organizer approves the plan, and the printer collects it.
revision=$(as $ann $booklet/plan | field revision)
as $ann -X PUT $booklet/print-order --json "{\"revision\": $revision}"
as $printer $booklet/print-order
as $printer $booklet/uploads/$upload -o original.jpg
```

## Routes

Organizers have accounts: `POST /join`, `POST /login`, `POST /logout` and `DELETE /me`. `POST /booklets` starts a booklet, and `GET /booklets` lists the caller's, which for a guest is the one that their key opens. The rest are under `/booklets/ID`. The organizer may use them all, and frames are numbered from 1.

| Route | Also for | What it does |
|-|-|-|
| `DELETE` (the booklet itself) | | Deletes it, with its files and keys |
| `POST /guests`, `GET /guests`, `DELETE /guests/ID` | | Makes a guest's key, which is shown once; lists the guests; revokes a key |
| `PUT /layout` | | Sets the frames, in reading order, and the standard, which is 300 dpi and 20% if it's left out |
| `POST /uploads?year=&branch=` | relatives | Takes a JPEG, PNG or TIFF as the body. `caption`, `width` and `height` are optional |
| `GET /photographs` | relatives | Lists the photographs and their copies |
| `GET /uploads/ID` | relatives, printer | Sends the original. The printer gets only those in the order |
| `DELETE /uploads/ID` | | Deletes one copy |
| `PATCH /photographs/ID` | | Changes `is_favorite`, `year`, `branch` or `caption`. The ID is that of any copy |
| `PUT /uploads/ID/copy-of`, `DELETE` | | Marks it as the same picture as `{"upload": ID}`, or undoes that |
| `PUT /locks/FRAME`, `DELETE` | | Locks `{"upload": ID}` in a frame, or unlocks it. Add `"ignores_date": true` for a cover |
| `GET /plan` | | Shows each frame's picture, resolution and crop, and explains each omitted favorite |
| `GET /wanted` | relatives | Lists the pictures whose larger copy would help, with their branch, sender and the size needed |
| `PUT /print-order`, `DELETE` | | Approves the plan of `{"revision": N}` and closes the booklet, or opens it again |
| `GET /print-order` | printer | Lists each frame's original, with its address, checksum and crop |

A crop is in pixels of the upright picture, so the printer first applies the file's Exif `orientation`. A refusal looks like `{"error": "locked", "message": "Frame 2 is locked. Unlock it first."}`. NOTES.md has the finer rules and the limits.

## What's proved, checked and tested

**Proved**
- A picture that's accepted for a frame has the required resolution after cropping, and loses no more than the allowed share. Its crop is inside it, and has the frame's proportions to within a pixel.
- No edit to a booklet's contents, other than unlocking, removes a lock, points it at another upload, or changes its frame's number, page or size.
- Every favorite is either in the plan or in the list of omissions.
- A booklet is only looked up for its organizer or one of its guests, and an original only for the organizer, a relative, or a printer whose order has it. Signing in is only tested.

**Checked on every call**
- Each plan is checked before it's shown or approved. It's proved that one that passes has only sharp pictures within the crop limit, has no photograph twice, keeps every lock, and is in date order apart from locks that ignore the date. A plan that failed would get a 500.
- Each change is checked before it's saved: locked pictures still keep the rules, a relative only adds, no original is altered, and a booklet at the printer doesn't change.

**Only tested**
- The plan fills as many frames as possible, and then has as many favorites as possible. That's compared with trying every plan, on small random albums.
- Each copy that's asked for would help, and no other would. That's compared with planning again.
- The reason that's given for an omitted favorite, and the turns that branches and decades take.
- Reading a picture's size from its file, marking copies, and what each reply says.
- Each route keeps families apart, and uploads and approvals survive crashes and races. test/largest.stet runs the largest booklet and file through the built server.
