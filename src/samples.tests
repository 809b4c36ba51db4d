// Builds editions for tests, from rows of CSV without their headers.
import ./edition { Edition }
import ./reading

pub fn edition_of(sections: Str, ads: [Str] = [], stories: [Str] = []) -> Edition {
  Edition {
    pages: reading.read_sections("section,pages,columns,depth,flag,open\n{sections}"),
    ads: reading.read_ads(
      "id,advertiser,category,width,depth,section,page,column,top\n{ads.join("\n")}"
    ),
    stories: reading.read_stories(
      "slug,length,priority,section,page,jump_after\n{stories.join("\n")}"
    ),
  }
}
