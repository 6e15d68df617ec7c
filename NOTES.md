# Notes

## Rules that must always hold
1. No picture is printed blurry: none is placed below the booklet's print resolution.
2. No picture loses more than the allowed share to cropping.
3. No photograph appears twice, however many copies of it were sent.
4. The pictures run in life order.
5. A picture that the organizer has locked stays in its frame.
6. No favorite is left out without an explanation.
7. The printer gets exactly the originals that the organizer approved, and nobody who wasn't invited sees a family's pictures.
