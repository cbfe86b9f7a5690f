# Reviews

## 2027-01-09, at 435ba0f: no bug found

I read all of the program's code, and ran the built tool against a real socket with:
- About 100 spellings of a link, each under five forms of `--server` and with a token, and default ports.
- 1,500 generated screens of links. Half had responses that change or fail, and none crashed. The other
  half took the same times as with described paths, and all 125 savings of asking once came true.
- Odd JSON (lone surrogates, repeated names, control characters, 5,000 levels), odd HTTP (103, chunks,
  gzip in two members, odd ETags), the largest numbers in a description, 10,000 links, and 2,000 reads.

I didn't try https.

### For the owner to decide
README.md or NOTES.md names each of these gaps. I saw each one, and the worst come first. Times are at
8 kbit/s, with a round trip of 100 ms and 2 requests at once.

1. **A field that feeds a request can be listed as unused, if links lead to two ids.** `a` follows
   `{me.account}` to `/accounts/1` and shows `name`. `b` follows `{me.savings}` to `/accounts/2`, and
   `{b.statement}` is followed next. The report lists `a statement` and `b name` as unused, with no
   warning, and dropping either from the server's accounts would break the screen. It also happens when
   two screens follow the very same `{me.latest}`, and it leads to a new id each time. SPEC.md says that
   such a field is never called unused, so should links that differ only in an id share their fields?
2. **An optional link to a CDN costs nothing, so a slow screen can pass.** An optional photo of 5,000
   bytes competes with a required read. On the same server the screen takes 2,825 ms, and fails its
   budget of 2,000 ms. On a CDN it passes at 1,648 ms. A line says that the photo failed, but the exit
   code is 0. A photo that breaks off is counted as 16 MiB to prevent just that.
3. **A link gets the token outside the path of `--server`.** With a `--server` that ends in `/v1`, the
   link `/other-app/logout` was asked for with `SCREENS_TOKEN`. That matters if apps share a host.
4. **A link that wasn't followed can make the list of unused fields wrong either way.** If it has no
   `shows`, it protects nothing: with `{me.profile}` null, fields of `/profile` were listed as unused on
   another screen. If it has `shows`, it hides those names everywhere: a null `{pay.next}` on a last page,
   showing `items[].cents`, hid an unused `items[].cents` of 300 bytes in `/me`. No line says so.
5. **A bad response can pass as a fast one.** A required photo passed when its signed link got a 200 with
   `{"error": "link expired"}`, and so did one with no length that was cut off after 4 bytes. So did
   `{"status": "error", "message": "expired"}` for a read that shows `status` and `name`, with a warning.
6. **A trim's saving on the repeat is too high if ETags come from a version.** Dropping a counter of 9
   bytes was promised 521 ms, where such a server would save 9 ms.

### Noticed
- Large descriptions have become slower since links were added, even if they have none. With 200 screens
  of 10 reads, each showing 20 fields, a run takes 23 s, and took 4 s at fe94331. With 100 screens of 8
  reads and 15 fields, it takes 3 s, and took 1 s.
- NOTES.md says that a link which hides a `..` in escapes can't be followed. But `/a/%2E%2E/b` leads to
  `/b`, as it does in a browser and as a test expects, so it's the sentence that's too broad.

## 2027-01-09, at ba3e755: two small bugs, both in the warning about shown fields

I read the code that runs, and tried the built tool where the last review didn't:
- https, with my own root certificate: links and the token, an untrusted certificate, the wrong scheme,
  and ten kinds of response, some of them cut off, with and without a proper close of TLS.
- 3,000 generated screens without links, against a model that I wrote apart from the program. They mixed
  optional reads, 404s, the cache, `once_per_path` and responses that change. The paths asked for, the
  exit codes and both times all agreed, and no field that was listed as unused was in use. I didn't
  check their savings.
- About 30 odd values in paths and queries, odd `headers`, proxy settings, terminal escapes in names,
  odd options, a slow server, and a description that's cut short, doubled, linked or piped.
- Large runs with gzip. 7 MB with 100 unused fields took 13 s, and 10,000 responses with 40 took 15 s.

Times below are at 8 kbit/s, with a round trip of 100 ms, 2 requests at once and heads of 200 bytes.

### Bugs
Both break this rule in NOTES.md: "A shown field that no response has gets a warning".

1. **One null or empty list silences the warning for a misnamed field, and the real field is listed as
   unused.** The reads are:

       {"name": "list", "path": "/payees", "shows": []},
       {"name": "payees", "for_each": "list.ids[]", "path": "/payees/{item}", "shows": ["name", "address.town"]}

   And the server answers:

       /payees    {"ids":[1,2]}
       /payees/1  {"name":"Ann","address":{"city":"Kisumu"}}
       /payees/2  {"name":"Bo","address":null}

   - The right answer has `Warning: payees shows address.town, but no response has it`. Neither response
     has that field, and the first has an address without it. The warning does appear if Bo has a city,
     or if an address like Ann's and a null one are items of one response.
   - The program gave no warning, listed `address.city` as unused, suggested trimming it, and exited
     with 0. So nothing tells the developer that the field to drop is the one that the screen displays.
   - The same happens with `cards[].lable` for `cards[].label`, if one payee has `"cards":[]`.
2. **The warning ignores the repeat's responses, so it can be missing or false.**
   - Take the same reads, with `payees` showing `name` and `nmae2`. `/payees` gives `{"ids":[]}` and then
     `{"ids":[1]}`, and `/payees/1` gives `{"name":"A","name2":"B"}`. There should be a warning, since the
     only response lacks `nmae2`. The program gave none, though it listed `name2` as unused from that
     very response.
   - `me` reads `/me` and shows `name` and `badge`. It gets `{"name":"A"}` and then
     `{"name":"A","badge":1}`. There should be no warning, since a response has the field. The program
     printed `Warning: me shows badge, but no response has it`.

### For the owner to decide
These are besides the last review's. README.md or NOTES.md allows each, and the worst comes first.

1. **An error in an envelope passes as a fast screen, with no warning.** A read shows
   `data.payments[].cents`, and a required read follows for each payment. With four payments the screen
   takes 1,459 ms, and fails its budget of 1,000 ms. On a 200 with GraphQL's usual
   `{"data":null,"errors":[{"message":"session expired"}]}`, it passes at 354 ms, the run exits with 0,
   and `errors` is listed as unused. README.md says that an error beside a shown member passes, but for
   an API that wraps its answers so, that's every such error. Should a null count as a shown member?
2. **An optional read that fails can turn a slow screen into a pass, in three more ways.** An optional
   photo of 5,000 bytes competes with a required read of 1,000, so the screen takes 2,500 ms, and fails
   its budget of 2,000 ms. In each case below a line says that the photo failed, but the exit code is 0.
   - If the photo's head comes after `--timeout`, the screen passes at 1,300 ms. So the verdict does
     depend on the server's own time, though NOTES.md says that it's the same on every run.
   - If the photo is behind a 302, it passes at 1,500 ms.
   - If it's sent by https with no length, and TLS isn't closed properly, it passes at 1,300 ms. All
     5,000 bytes came, and none was counted.
3. **Caching is suggested for a path that another screen saw change.** Two screens read `/rate`, with a
   `repeat_after_s` of 60. The rate changes between the first screen's visits, and then holds. The second
   screen is told `let rate be cached`, which would make it stale on both. Every screen has a say in
   what's unused, so should it have one in what was "seen to change"?
