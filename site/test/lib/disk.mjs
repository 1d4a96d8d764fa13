// Makes each file that the page stores wait, until the script says what becomes of it.
export function stallWrites(tab) {
  return tab.run(() => {
    // A write that fails is tried again, and then meets the same fate.
    const put = IDBObjectStore.prototype.put, fates = new Map()
    window.stalled = []
    IDBTransaction.prototype.commit = () => {}
    IDBObjectStore.prototype.put = function (...values) {
      const request = put.apply(this, values), file = JSON.stringify(values)

      // A transaction stays open for as long as it's being asked something.
      const linger = () => {
        if (fates.get(file) === "refused") this.transaction.abort()
        if (!fates.has(file)) this.count().onsuccess = linger
      }

      request.addEventListener("success", () => {
        if (!fates.has(file)) window.stalled.push(fate => fates.set(file, fate))
        linger()
      })

      return request
    }
  })
}

export const untilStalled = tab => tab.until(() => window.stalled.length > 0)

// Has the next write "kept" or "refused".
export async function settleWrite(tab, fate) {
  await untilStalled(tab)
  await tab.run(chosen => { window.stalled.shift()(chosen) }, fate)
}
