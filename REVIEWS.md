# Reviews

## 2027-01-09, at 435ba0f: no bug found

I read all of the program's code, and ran the built tool against a real socket with:
- About 100 spellings of a link, each under five forms of `--server` and with a token, and default ports.
- 1,500 generated screens of links. Half had responses that change or fail, and none crashed. The other
  half took the same times as with described paths, and all 125 savings of asking once came true.
- Odd JSON (lone surrogates, repeated names, control characters, 5,000 levels), odd HTTP (103, chunks,
  gzip in two members, odd ETags), the largest numbers in a description, 10,000 links, and 2,000 reads.

I didn't try https.

### For the owner to decide
README.md or NOTES.md names each of these gaps. I saw each one, and the worst come first. Times are at
8 kbit/s, with a round trip of 100 ms and 2 requests at once.

1. **A field that feeds a request can be listed as unused, if links lead to two ids.** `a` follows
   `{me.account}` to `/accounts/1` and shows `name`. `b` follows `{me.savings}` to `/accounts/2`, and
   `{b.statement}` is followed next. The report lists `a statement` and `b name` as unused, with no
   warning, and dropping either from the server's accounts would break the screen. It also happens when
   two screens follow the very same `{me.latest}`, and it leads to a new id each time. SPEC.md says that
   such a field is never called unused, so should links that differ only in an id share their fields?
2. **An optional link to a CDN costs nothing, so a slow screen can pass.** An optional photo of 5,000
   bytes competes with a required read. On the same server the screen takes 2,825 ms, and fails its
   budget of 2,000 ms. On a CDN it passes at 1,648 ms. A line says that the photo failed, but the exit
   code is 0. A photo that breaks off is counted as 16 MiB to prevent just that.
3. **A link gets the token outside the path of `--server`.** With a `--server` that ends in `/v1`, the
   link `/other-app/logout` was asked for with `SCREENS_TOKEN`. That matters if apps share a host.
4. **A link that wasn't followed can make the list of unused fields wrong either way.** If it has no
   `shows`, it protects nothing: with `{me.profile}` null, fields of `/profile` were listed as unused on
   another screen. If it has `shows`, it hides those names everywhere: a null `{pay.next}` on a last page,
   showing `items[].cents`, hid an unused `items[].cents` of 300 bytes in `/me`. No line says so.
5. **A bad response can pass as a fast one.** A required photo passed when its signed link got a 200 with
   `{"error": "link expired"}`, and so did one with no length that was cut off after 4 bytes. So did
   `{"status": "error", "message": "expired"}` for a read that shows `status` and `name`, with a warning.
6. **A trim's saving on the repeat is too high if ETags come from a version.** Dropping a counter of 9
   bytes was promised 521 ms, where such a server would save 9 ms.

### Noticed
- Large descriptions have become slower since links were added, even if they have none. With 200 screens
  of 10 reads, each showing 20 fields, a run takes 23 s, and took 4 s at fe94331. With 100 screens of 8
  reads and 15 fields, it takes 3 s, and took 1 s.
- NOTES.md says that a link which hides a `..` in escapes can't be followed. But `/a/%2E%2E/b` leads to
  `/b`, as it does in a browser and as a test expects, so it's the sentence that's too broad.
