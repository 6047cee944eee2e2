# Rings That Fit Together

A bearing plant is left with rings that didn't fit the partners at hand. This web app helps its improvement circle to rescue them. Members count the leftover rings and the stocked balls into bins by measured size, and the app finds the combinations that make good bearings, oldest rings first.

A bearing is good if its looseness is within the range that the circle's leader has set for its model:

    looseness = outer ring's track size - inner ring's track size - 2 × ball width

For example, 42.000 - 25.990 - 2 × 8.000 leaves 0.010 mm, which is a looseness of 10 µm.

## A first job
Start the app from this folder. You need Stet, and Node 22.15 or later.

    ADMIN_EMAIL=you@example.com ADMIN_PASSWORD=a-long-password stet run --watch

1. Open http://127.0.0.1:8081, and sign in with that address and password.
2. Press **Add a model**. Name it 6204, and enter 5 µm as the tightest, 20 µm as the loosest and 8 balls per bearing. Press **Add model**.
3. Count these three bins, and press **Add bin** after each. The app gives you a label to write on it.

   | Kind of part | Size (mm) | How many | Its label |
   |-|-|-|-|
   | Outer ring | 42.000 | 30 | OR-1 |
   | Inner ring | 25.990 | 25 | IR-2 |
   | Ball | 8.000 | 800 | B-3 |

4. Open **Plan**. It has one line, for 25 bearings at 10 µm, which need 200 balls. Five outer rings have no partner.
5. Press **Take** on that line, enter 20 bearings, and press **Take to the bench**. That opens job 1. Its pieces leave their bins at once, so the plan now offers only 5 bearings.
6. Press **Finish** on the job. Enter 15 good bearings, with 2 outer rings, 1 inner ring and 11 balls scrapped. The form says that 3 outer rings, 4 inner rings and 29 balls will go back. Press **Finish job**, which records batch 1.
7. Open **Bins**, where the three now hold 13, 9 and 669. **Overview** shows 9 bearings to rescue, 4 rings with no partner, 0 at the bench, 15 rescued and 3 rings scrapped.

For bearings that are already assembled, press **Record** in place of Take. To put a whole job back, finish it with nothing good and nothing scrapped.

You're the admin, who can do all that a leader can, and can demote or disable any other admin. Invite the circle under **People**. Until mail is set up, each invitation's link is printed in the terminal.

## Limits to know
- **Age wins over the total.** The plan uses the oldest rings first, even where other pairs would rescue more.
- **Every piece is taken to be exactly its bin's size.** To allow for the gauge's error, narrow the range.
- **Open a bin's screen before you count it.** A save is stopped once if what it depends on has changed since its screen was opened. A reload, or leaving and coming back, forgets those changes, so count again after one. A recount doesn't cover pieces at the bench.
- **Changing a bin's size means that it was mismeasured,** so pieces of another size need a new bin. Batches that the new size puts out of range stop counting as rescued, until a later correction brings them back. A reload may lose the warning about them, so look under Batches after one.
- **Finish a bin's jobs before you move it to another model.** Until it's moved back, they can make no good bearings. Nor can a job while it's out of range, or after a change to the balls per bearing.
- **To fix a mistaken batch, undo it and record it again.** Its job stays finished, so a replacement with scrap takes a new job. A bin that was recounted after the mistake gets nothing back, yet the replacement takes from it, so recount it afterwards.

[NOTES.md](NOTES.md) has the rest of the rules.

## What's proved, and what's only tested
`stet prove` shows these of the plan that the server sends, for any bins and settings:
- Every combination is in range, no bin gives more than it holds, and the oldest rings come first.
- Not one more bearing could be made from what's left over, and each bin with no partner is listed with a true kind of reason.
- The advised balls would make the bearings that are promised.

It shows these of the changes that the server saves:
- A job or a direct batch takes its rings and balls together or not at all. It's accepted exactly when it names the model's present settings, and its bins are that model's, are in range and hold enough.
- A job is finished only once, by its taker or a leader. Each of its pieces is then in a good bearing, scrapped or back in its bin.
- A good bearing is only recorded within its model's range, and from that model's bins.
- A batch only changes by being undone, once, by a leader or the member whose work it all was. Its pieces then go back, except to a bin whose history has a later recount.
- A bin's count is the sum of its history, which is only added to, and never in someone else's name. A move changes nothing about the bins but that one's model.
- Only a leader or an admin adds or changes a model.

It also shows that the overview's bearings rescued, bearings at the bench and rings scrapped add up the right batches and jobs. That no count is below zero is checked on every call.

Take anything else to be only tested. That includes:
- All that the page shows and does, such as the warning after a new size.
- That a late save is stopped, and that each recount is written in the history as one.
- That the advised size of ball is the best one.
- Signing in, invitations, roles, and what visitors and members may see.
- Races between members, lost replies, crashes and failing disks.

Speed is measured on the built server. A model of 1,040 bins is planned in about 0.03 s, and the hardest shelves that we test, of 4,200, in about 2 s. The time grows with the square of the bins of rings, and with the sizes of ball.

The proofs trust Stet's store to find rows, and to save each change whole, one at a time. They say nothing of a call that panics or runs out of time, which saves nothing. Data from an earlier release is only checked for each count being the sum of its history.

`stet test --thorough --scripts` runs the tests. It leaves out one check, that a screen which the server drew stays open through a new sign-in, which takes `stet test src/late_saves.tests --browser`.

## Changing it
[AGENTS.md](AGENTS.md) says where things are. The page uses Stet's look, data tables, dialogs, toasts and icons. It leaves widgets/tabs, since a model's sections have addresses of their own, and widgets/range_slider, since limits are typed to a tenth of a micron. It leaves widgets/combobox, since plain selects suit a phone at the bench. The rings with no partner are a list and not a table, since each has a sentence of advice.

## Putting it online
Stet's pages are experimental, and `stet doc KNOWN.pages` lists their known bugs.

For a hosting service, run `stet release --verify --target x86_64-linux-gnu` and then `stet deploy docker`, which adds a Dockerfile and out/backup. Ship everything in out/, and give it these settings. `stet doc DEPLOY BACKUPS` has the rest.
- HOST=0.0.0.0 serves other machines, and PORT is 8080 by default. HOSTS lists the names that people call it by, separated by commas, such as notes.example.com or a router's nas.lan or nas.fritz.box. The server refuses any other, apart from an address or a local name such as localhost.
- STET_BEHIND_PROXY=https says that a proxy in front of it handles TLS. With no proxy, as on a local network, set it to `none`. Passwords and cookies then travel unencrypted.
- DATA is the folder that it saves in, which has to be on a disk that lasts. After the first start, set DATA_THERE=1, so that it won't start empty if that disk is missing. Back it up with `out/backup --from FOLDER --to NEW_FOLDER`, and never with cp.
- ADMIN_EMAIL and ADMIN_PASSWORD add an admin, and nobody can sign in until there has been one. Use an address that's yours, since its mail can reset the password. If no admin can sign in, a new address adds another.
- SMTP is the mail relay's HOST:PORT, and SMTP_LOGIN is user:password@HOST if it needs a login. MAIL_FROM is the sender's address, and SITE_URL is where a mail's links lead.
