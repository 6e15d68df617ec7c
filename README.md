# Photographs for a memorial booklet

This is an HTTP service that collects a family's photographs and fills a memorial booklet with them. An *organizer*, such as someone at the funeral home, lays out the booklet's picture frames. *Relatives* send pictures, each with its year and their branch of the family. The organizer marks the favorites, and the uploads that are *copies* of the same photograph.

The service then makes a *plan*, which fills the frames in life order and uses only copies that print well. It tells the organizer why a favorite was left out or a frame is empty, and tells relatives which better copies would help. Once the organizer approves the plan, the *printer* collects the chosen originals.

## Running it

Build the server and start it from the project's top folder:

    stet build
    tmp/main

It listens on 127.0.0.1:8080 and keeps its data in data/. `HOST`, `PORT` and `DATA` change those, and `HOSTS` lists the names that it answers to. Give it 1 GB of memory or more, since a file is held in memory while it arrives.

**Back data/ up before you upgrade.** The server opens the data of earlier versions, but they can't open it afterward.

**If you put it on the internet, keep `/join` to your staff,** at the proxy in front of it. Anyone who can reach that route may sign up, and one account can store 100 GiB of files and keep over 350 MB of captions and names in memory. So a few strangers could fill the disk or the memory, and stop every family's booklet. Have the proxy match the decoded path, since `/%6Aoin` is the same route. Relatives and printers use keys, and never need it.

## An example

This takes one picture from a relative to the printer. With the server running, paste it into a second terminal in the same folder. It needs curl 7.82 or later and Python 3. The picture, example/wedding.png, is a gray stand-in of 1800 by 1200 pixels. To run it a second time, choose a name other than "ann".

```sh
url=http://127.0.0.1:8080
field() { python3 -c "import json, sys; print(json.load(sys.stdin)['$1'])"; }
as() { key=$1; shift; curl -sS -H "Authorization: Bearer $key" "$@"; }

# The organizer starts a booklet, and makes a key for each guest.
ann=$(curl -sS $url/join --json '{"name": "ann", "password": "a long password"}' | field token)
booklet=$url/booklets/$(as $ann $url/booklets --json '{"title": "Rose Hill"}' | field id)
as $ann -X PUT $booklet/layout --json '{"standard": {"min_dpi": 300, "max_crop_percent": 20},
  "frames": [{"page": 1, "width_mm": 150, "height_mm": 100}, {"page": 2, "width_mm": 60, "height_mm": 80,
    "other_sizes": [{"width_mm": 60, "height_mm": 40}]}]}'
cousin=$(as $ann $booklet/guests --json '{"name": "Cy", "role": "relative"}' | field key)
printer=$(as $ann $booklet/guests --json '{"name": "Pat", "role": "printer"}' | field key)

# A relative sends a picture, and looks at what's still wanted.
upload=$(as $cousin "$booklet/uploads?year=1962&branch=Hill&caption=Wedding" --data-binary @example/wedding.png | field id)
as $ann -X PATCH $booklet/photographs/$upload --json '{"is_favorite": true}'
as $cousin $booklet/wanted

# The organizer approves the plan, and the printer collects it.
revision=$(as $ann $booklet/plan | field revision)
as $ann -X PUT $booklet/print-order --json "{\"revision\": $revision}"
as $printer $booklet/print-order
as $printer $booklet/uploads/$upload -o tmp/original.png
```

No better copy is wanted, since the picture prints well. The printer's order has it in frame 1, with frame 2 empty, and tmp/original.png is the file that was sent.

## Routes

Organizers have accounts, which they manage with `POST /join`, `POST /login`, `POST /logout` and `DELETE /me`. Relatives and printers are *guests*, who each get a key to one booklet. `POST /booklets` starts a booklet, and `GET /booklets` lists the caller's, which for a guest is the one that their key opens. The other routes are under `/booklets/ID`. The organizer may use them all, and frames are numbered from 1.

| Route | Also for | What it does |
|-|-|-|
| `DELETE` (the booklet itself) | | Deletes it, with its files and keys |
| `POST /guests`, `GET /guests`, `DELETE /guests/ID` | | Makes a guest's key, which is shown once; lists the guests; revokes a key |
| `PUT /layout` | | Sets the frames, in reading order, and the `standard`. Whatever is left out of that stays as it is, and a new booklet has 300 dpi and 20%. A frame's `width_mm` and `height_mm` are its main size, and it may have up to three `other_sizes`, in order of preference |
| `POST /uploads?year=&branch=` | relatives | Takes a JPEG, PNG or TIFF as the body. `caption`, `width` and `height` are optional |
| `GET /photographs` | relatives | Lists the photographs and their copies. Only the organizer's list has `is_set_aside` |
| `GET /uploads/ID` | relatives, printer | Sends the original. The printer gets only those in the order |
| `DELETE /uploads/ID` | | Deletes one copy |
| `PATCH /photographs/ID` | | Changes `is_favorite`, `is_set_aside`, `year`, `branch` or `caption`. The ID is that of any copy, and the first two go to every copy that it has then. A photograph that's set aside is kept, but goes in no frame and isn't asked for. A locked one has to be unlocked first |
| `PUT /uploads/ID/copy-of`, `DELETE` | | Marks it as the same picture as `{"upload": ID}`, or takes back its latest mark. With no mark of its own, it leaves alone |
| `PUT /locks/FRAME`, `DELETE` | | Locks `{"upload": ID}` in a frame, or unlocks it. Add `"ignores_date": true` for a cover. It keeps the `size` that's given, or else the first at which it prints well |
| `GET /plan` | | Shows each frame's picture, the size used, its resolution and crop, and all the `sizes` on offer, and explains each omitted favorite. A frame's `why_empty` is null if it's filled, and otherwise has a `reason` and an `explanation`. After an approval, it's the plan that was approved |
| `GET /wanted` | relatives | Lists the pictures whose larger copy would help, with their branch, sender and the size needed. `helps` is `include` if the copy would fill a frame or bring in a favorite, and `main_size` if it would let a placed picture take its frame's main size. While the booklet is at the printer, the list is empty and `is_sent_to_print` is true |
| `PUT /print-order`, `DELETE` | | Approves the plan of `{"revision": N}` and closes the booklet, or opens it again |
| `GET /print-order` | printer | Lists each frame's approved size and its original, with its address, checksum and crop |

A crop is in pixels of the upright picture, so the printer first applies the file's Exif `orientation`. A refusal looks like `{"error": "locked", "message": "Frame 2 is locked. Unlock it first."}`. NOTES.md has the finer rules and the limits.

## How the pictures are chosen

The plan fills as many frames as it can, then has as many favorites, and then as many main sizes. A filled frame comes first because one recent favorite that only fits the first frame would otherwise leave the rest of the booklet empty. The organizer can still lock that favorite in. After those three, branches take turns, counting their locked pictures. No unlocked picture keeps a frame that a branch with at least two fewer could fill as well, with the rest staying put. A fairer share that needs several pictures to move may be missed.

**Decades come last.** Of the pictures whose branch is due a turn, the next is from the decade that has had the fewest turns in the whole booklet. If several have, it's the one farthest from any decade that has had more, and then the earliest. So 1930 to 2010 go 1930, 2010, 1970, 1950, 1990 and so on.

**That rule has a limit.** If all branches have sent the same decades, every picture suits every frame's main size, and nothing is locked or a favorite, then no decade gets a second frame while another has none, and two frames or more include the first and last decades. Otherwise a decade may be missed, since turns are given one at a time, without looking ahead, and a picture uses its decade's turn even if it then finds no frame. To be sure of a decade, lock one of its pictures.

## What it can't do

**Look at the pictures before you approve a plan,** since the service reads a file's header and never its pixels.
- It can't tell that two files show the same picture. Each upload is a separate photograph until the organizer marks it as a copy, even if it answers a request for a better one. Until then both can be printed, and setting one aside doesn't keep the other out.
- It can't tell a small picture that someone has enlarged from a good scan, or notice damage inside a file.
- It takes only JPEG, PNG and TIFF, so a phone's HEIC has to be exported first. A TIFF that starts with a thumbnail, as many cameras' raw files do, is taken at the thumbnail's size, and one whose pixels aren't square is measured as if they were. A JPEG with stray bytes in its header is refused as damaged.

**Some mistakes aren't put right for you.**
- A password can't be changed or reset, and `/logout` ends only the caller's session. An organizer who forgets theirs is shut out, and someone who has learned it can't be.
- Withdrawing an order doesn't tell the printer, who may have collected it already. Tell them yourself.
- Sending a file again doesn't mend an original that was damaged on the server's disk. Its download fails, but it stays in the plan. The organizer has to withdraw any order and delete the upload before it's sent again.
- Sending a file again doesn't correct its year, branch or caption either. Only the organizer can do that.
- Two spellings of a branch, such as O'Neil with a straight and a curly apostrophe, count as two branches until the organizer corrects one.

**Relatives and the printer may learn more than you expect.** Originals are kept as they were sent, with any record of where they were taken. A relative is never told that a photograph is set aside, but may guess it when the requests change.

**The size that's asked for is the least that would help,** so send the largest copy that you have, or you may be asked again for a larger one. Go by the size in `wanted`, since the one in an omitted favorite's explanation may be for a frame that's taken.

## What's proved, checked and tested

Find a rule in the first column. The second says how sure it is:
- **Proved** means that the compiler has proved it for every input.
- **Checked** means that the server checks its own work on every call, and refuses the request if the check fails. Where the check is "proved right", it's proved that nothing which breaks the rule gets past it.
- **Tested** means that it's only tested, often on random albums.

The proofs about replies cover the functions that the routes call. That each route passes on the right caller, booklet and request, and writes the JSON, is only tested. The proofs about saved data assume that the store saves what it's given, and only the tests show that a change which should work does.

### The plan

| Rule | How sure | Where that stops |
|-|-|-|
| Each picture is sharp enough, within the crop limit, and at a size that its frame offers. | Checked | The check is proved right, and each crop has its size's proportions to within a pixel. It goes by the recorded pixel size. |
| No photograph appears twice. | Checked | The check is proved right. Two files are one photograph only once they're marked as copies. |
| The pictures are in life order, apart from locks that ignore the date. | Checked | The check is proved right. |
| A photograph that's set aside is never printed. | Checked | The check is proved right. |
| Each locked picture is in its frame, at its size. | Checked | The check is proved right. |
| Every omitted favorite and every empty frame has a reason and an explanation. | Proved | That they're the right ones is only tested. |
| The plan has the most frames, then favorites, and then main sizes. | Tested | It's compared with trying every plan of small albums. It's only proved that the search's weights rank plans that way. |
| A picture takes the first size at which it prints well, and none that prints well is turned away. | Tested | |
| Branches share the frames fairly, and the decades are spread. | Tested | "How the pictures are chosen" gives the limits. |

### Locks and layouts

| Rule | How sure | Where that stops |
|-|-|-|
| A lock keeps its upload, size, frame and page until the organizer unlocks it or deletes the booklet. Unlocking changes no photograph, frame or other lock. | Proved | That a layout which still offers each locked size is accepted is only tested. |
| No change makes a locked picture break a rule. | Checked | That this check is right is only tested. |
| Only a layout changes the print standard, and only to what it gives. | Proved | That a part which is given does change is only tested. |

### Uploads and copies

| Rule | How sure | Where that stops |
|-|-|-|
| Each upload is in just one photograph, and has a stored original of the same recorded size. | Proved | The proof starts from an empty store. Reading the size from the file, and refusing a file that's cut short, are only tested. |
| No original is altered, and only the organizer deletes one. | Proved | |
| A deleted upload leaves no original on record, and a deleted booklet leaves no guest. | Proved | Erasing the files from the disk is only tested. |
| Marking a copy puts both uploads in one photograph, and only a separation or a deletion parts copies. | Proved | That a separation does part them is only tested. |
| Taking back one mark never parts copies that other marks link. When a copy is deleted or leaves alone, the rest stay together. | Proved | What becomes of that copy's own marks is only tested. |
| A mark that's taken back at once changes nothing, and a separated photograph gets its details back. | Tested | |
| Marking and separating lose no upload, and change no copy's `is_favorite` or `is_set_aside`. | Proved | The values that a `PATCH`, a deletion or an upgrade gives are only tested. |
| Setting a photograph aside loses no upload, and parts no copies. | Proved | That it sets just that photograph aside, and keeps its details, is only tested. |
| The plan and the requests are as if what's set aside had never been sent. | Tested | |

### Better copies

| Rule | How sure | Where that stops |
|-|-|-|
| Nobody is asked for a copy while the booklet is at the printer. | Proved | |
| Nobody is asked for a photograph that's set aside. | Checked | The check is proved right. |
| A copy of the size that's asked for can be uploaded, and would print well in some frame. | Proved | That `wanted` shows the size that was worked out is only tested. |
| Each copy that's asked for would help, and no other or smaller one would. | Tested | It's compared with planning again. |

### Print orders

| Rule | How sure | Where that stops |
|-|-|-|
| The printer's order has exactly the uploads, sizes and crops that were approved, with each original's checksum. The organizer's plan shows the same ones. | Proved | That the approved plan is the one that the organizer saw, that an out-of-date approval is refused, and that each address downloads the right file are only tested. |
| Each change to the photographs, layout or locks makes a new revision, and none of those changes while an order stands. | Proved | That an edit is then refused, and doesn't cancel the order, is only tested. |

### Who may do what

Routes can read a booklet only through the lookups in src/access.stet, and the proofs about seeing are about those. That each route asks for the right permission and shows no more than it allows is only tested, by trying it as every role, another family, a revoked key and a stranger.

| Rule | How sure | Where that stops |
|-|-|-|
| Nobody who wasn't invited sees a booklet, its pictures or its guests, or can tell by asking for them that it exists. | Proved | The proof says nothing of how long an answer takes, or of requests that change something. Signing in, and that a key ends with its organizer's account, are only tested. |
| A relative may only see the title, browse and send pictures. The printer may only see the title and collect the order and its originals. | Proved | That no reply tells the printer of another picture is only tested. |
| Only its organizer changes a booklet or its guests, though a relative may add photographs. | Proved | |
| Only the organizer gets the guest list, or a list of photographs that has `is_set_aside`. | Proved | That its value is right, and that no other reply gives either away, are only tested. Relatives do see each sender's name, and `wanted` may change. |

### Crashes, limits and speed

| Rule | How sure | Where that stops |
|-|-|-|
| Uploads and approvals survive crashes, and two requests at once break no rule. | Tested | |
| An album that an earlier version saved opens with all that it had. | Tested | |
| The limits on guests and booklets hold. | Checked | |
| Deleting an account erases one booklet at most in each step, so that it doesn't hold up other families. | Proved | That it finishes, and that the steps are quick, are only tested. |
| The largest booklet's plan and `wanted` each answer within five seconds. | Tested | test/largest.stet times the built server. |

To run the proofs, use `stet prove --thorough`, and for the tests, `stet test --thorough --scripts`. The scripts in slow/ try the largest booklet with the longest texts and other spreads of years, and have to be run by hand. AGENTS.md says where things are in the code.
