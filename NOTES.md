# Notes

## Rules that must always hold
The first five are the brief's. Comments in the code cite these numbers.

1. Blocks that are joined by links, directly or through other blocks, are one cluster. No others are.
2. A host is never suggested from the household's own cluster. Nor can one be asked there, or accept.
3. No host has promised more beds than they have.
4. When a new link joins two clusters, every open arrangement between them is flagged, and its beds stop counting as safe.
5. Only wardens and the two households can see an arrangement.
6. Only wardens change the map.
7. Nobody asks or answers in another household's name, except a warden for a household that has no account.
8. A household's details are changed only by whoever speaks for it, and only a warden confirms it. Only confirmed households are suggested, ask, are asked, or have a promise made or confirmed.
9. When a resident who isn't a warden changes a confirmed household's name or block, it has to be confirmed again, even if they change it back. Until then it's a *mover*. No bed counts as safe on an unconfirmed move alone.
10. A household's phone number, door and needs are seen only by itself, wardens, and a host that it's asking or staying with. A guest that it has accepted sees the phone number and the door. A printed plan has only what its own household may see, whoever prints it and however, even if it's a warden's own.
11. Every household lives in a surveyed block that's on the map and has its contact details saved, and every open arrangement has both its households. No block is removed while a household counts as living in it.
12. A resident is told nothing of another household, unless they've had an arrangement with it, or both are confirmed and it has a bed free.
13. Only a warden sees the list of visits or marks a household as told, and never as told of later news than the warden was asked about.
14. Giving beds back never costs anyone a safe bed, and no host is shown a guest's surplus or other hosts.
15. Only a warden sees or sends a round, and never in the name of a household with an account. Its proposal places as many people as the rules allow, and it never asks a host for more than its unasked beds.
16. Only a warden puts a promise back, and never one that a household closed itself. It then has just the beds, date and agreed details that it had when it was ended.
17. No unused invitation gives a disabled or demoted coordinator a role again.

## Other rules
### Accounts
| Who | Sees | Does |
|-|-|-|
| A visitor | The sign-in form | Joins with any email address, signs in |
| A resident | The map, with the name of the warden who recorded each link, and their own household and its arrangements. Once confirmed, the name and block of each suggested host | Registers one household, asks hosts, answers requests, closes those that its other promises make needless, gives back beds they don't need, ends their own arrangements, leaves |
| A warden | Every household, arrangement and account, the list of visits, and a round's proposal | All that a resident does. Draws the map and marks blocks as surveyed, confirms and removes households, speaks for those without an account and marks them as told, sends a round, ends any arrangement, puts back a promise that a warden ended, invites and disables residents |
| A coordinator | The same as a warden | All that a warden does. Gives out roles, and can demote or disable another coordinator |

- When a coordinator who has joined is disabled or demoted, even one who is disabled already, every unused invitation for a warden or a coordinator is withdrawn, whoever sent it, and even if it has expired or is disabled. Those for residents stay. Enabling the coordinator brings none back, but each address can be invited again.
- Whoever does that is told first how many invitations will go, if any. One that's sent while the question is open goes too, so that inviting can't hold off a removal.

### The map
- Nobody can register in a new block or move to it until a warden marks it as surveyed, meaning that all its links are recorded. That's refused if its links have changed since the warden was shown them. The mark is permanent, and links can still be added and removed. Blocks that were saved before there was a mark count as surveyed.
- A cluster is named after its oldest block.

### Households
- A household has 1 to 30 people, and 0 to 30 spare beds. A bed is a place for one person to sleep.
- A name with nothing visible in it is refused as a blank one is, for a household, a block or an account, and so is such a door. Saved ones still open. When a household changes its details, it may keep such a name, but has to mend such a door.
- A household that isn't confirmed is marked so on the roll call, and is left out of the overview's totals.
- A mover counts as living in both its present block and its last confirmed one, so an arrangement shares a cluster if any block of the guest's is in one cluster with any of the host's. Its open arrangements stand, stay on the roll call, and can be closed. The refusal to remove its last confirmed block names it, since it has to be confirmed or removed first.
- A warden registers a household without email at its door. If it gets an account later, a warden removes the old entry, and its arrangements have to be made again.
- Removing a household ends its arrangements and erases its details. Disabling an account removes its household.
- A household that leaves and comes back keeps its id, so a host's no still holds. Its closed arrangements show both households' present names, even before it's confirmed.
- On a warden's screen, a plan also has the door and phone of a host who hasn't said yes, and says that they aren't printed.

### Asking
- A host's unasked beds are its free beds less those in all its waiting requests, even flagged ones, and never below 0.
- Any other cluster is far enough, and a household may be split between hosts. First come those with unasked beds for the most of its people who need one, then those with room for the most, and then the nearest.
- A suggestion shows how many of your people the host has room for, and has unasked beds for. Its button asks for the unasked ones, or for all that there's room for if there are none. So a neighbour can tell how many beds a host has promised and been asked for in all, but never to or by whom.
- A household can ask only for the people who have no safe bed and aren't in another request. There's no limit on how many hosts it asks.
- A request holds no beds, so beds that others have asked for can still be asked for. Whoever the host accepts first gets them.
- A host who declines or withdraws can't be asked by that household for 30 days, and nor can one whom it has asked three times in that while. A request counts whatever became of it, even if the host said yes or it lapsed, and from when it last changed. A closed arrangement is shown for as long, and is kept for good.

### Answering
- Whenever a host accepts or confirms again, that promise has at most the guests' people less the beds in that host's other promises to them. The button offers no more, and more is refused. So is a press that counted on beds in another promise, if they've gone since.
- If that leaves no bed, the button closes the request or the promise as no longer needed. That's news of a change for the guests, isn't a no, and can't be put back.
- A host can't lower their spare beds below what they've promised. They have to withdraw a promise first.
- A host's waiting requests lapse just when it's left with no bed free by a change of its spare beds, or by a promise that's made, confirmed again or put back. Each is closed, says that the host was full, and is news of a change for its guest, but isn't a no. The page warns first, if it knows of any, and a put-back is refused if their number isn't the one that the warden was shown.

### Flags
- Besides sharing a cluster, an arrangement needs another look if either household has moved to another block, if the guests' number has changed, if a request has waited 7 days, or if the host last confirmed it 180 days ago. Its beds still count as safe, and the host clears those flags by confirming the promise again.
- A flag for sharing a cluster goes only when the arrangement is ended, a link or a block is removed, a household moves, or a mover is confirmed. Until then the beds stay promised.

### Giving beds back
- A household with more safe beds promised than people is shown how many too many, and is listed on the overview, even if it isn't confirmed. Whoever speaks for it can give back up to that many from any safe promise, even if either household is a mover. The beds are free at once, and the host is told of a change. Nothing is given back automatically.
- Giving back all of a promise cancels it. Giving back part clears no flag, and restarts neither the 180 days nor the 30.

### Putting a promise back
- Any warden can put back a promise that a warden ended, for less than 7 days after it was last ended, unless since then the guests have asked that host again, the host has declined or withdrawn anything for them, or either household has left, even if it has come back. A request from before it was ended isn't asking again, whenever it's answered, and a no from before then doesn't count. A promise that was ended before there were put-backs can't be put back. Only these promises have the button, in the table of arrangements.
- It's the same promise, on the host's earlier word, so nobody answers. It clears no flag, doesn't restart the 180 days, and isn't a new request. It's news of a change for both households, and guests who have found other beds, or are now fewer, are shown how many too many they have.
- It's refused whole if the host no longer has all its beds free, if the households share a cluster, or if either isn't confirmed. The button stays, since those can be mended. A refusal changes nothing, is news for nobody, and says why.

### A matching round
- A proposal is for every confirmed household without an account that has people with no safe bed or request. Looking at one saves nothing and tells nobody, and the same data gives the same one.
- Each line is a request that a warden could make by hand, of a host with or without an account. Together they stay within each host's unasked beds and each household's need.
- No household is split if one host that it may ask could take all its placed people without moving anyone else. One that isn't split has no nearer such host.
- Households that one host can take are placed first, the largest first, and the rest are then split over what's left, in the same order. Where beds are too few, that decides who is left short, and their needs don't. They're listed, with a total for each cluster that has any.
- A proposal stays on the screen as it was drawn up, whatever changes meanwhile. Leaving a household out drops all its lines, and gives its beds to nobody else.
- Each line that's sent becomes an ordinary request in its household's name, with the usual news for the host. They're taken in the proposal's order. One that's no longer allowed, or no longer fits the host's unasked beds, is skipped whole and shown with the reason. Nothing is asked in its place.

### Mail and visits
- A household with an account is mailed when it's confirmed or asked, and when someone else changes one of its arrangements or makes it unsafe. A mail names nobody. None is sent for a flag that comes with time.
- Two more things count as a change to an arrangement, and raise no flag. A host's new name, door or phone is news for the guests that it has accepted. An open arrangement that stops sharing a cluster, because a link or a block is removed or a household is confirmed, is news for both households.
- A household gets up to 30 mails of one kind at once, and then one an hour. Those that have to wait are sent as one. A restart begins the count again.
- A household without an account is to be visited whenever one with an account would be mailed about an arrangement, except for a step taken in its own name. It's listed once, until a warden marks it as told or it's removed.
- Those with news of an unsafe arrangement are visited first, even if milder news has followed, and then those that have waited longest since their first untold news.
- Wherever a household is listed for a visit, it has the date and time of its latest news, to the second, and meanwhile so does its plan, on a warden's screen and on paper. One that an earlier release listed has the time that it joined, until it has more news.
- "Mark as told" asks whether the household has had the plan with that time. A yes is refused if more news has come since the question was put, however long ago.
